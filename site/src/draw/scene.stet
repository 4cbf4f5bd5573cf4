// Draws the world from the ground up.
import browser
import graphics { Frame, RenderPass }
import shading { Camera2d, Rgb, black }
import ../rules/harvest { AntId }
import ../viewer/session { Intent, Session }
import ../world/world { World }
import ./ants
import ./cursor
import ./fragments
import ./garden
import ./ground
import ./leaves
import ./scenery
import ./signs
import ./sky { Sky }
import ./stones
import ./twigs

pub fn draw(
  session: Session,
  intent: Intent,
  followed: AntId?,
  between_ticks: F32,
  canvas: HTMLCanvasElement,
  camera: Camera2d,
) {
  world = session.world
  var frame = Frame.new(canvas)
  sky = Sky(world.habitat.now, between_ticks, camera.size.y, frame.height, session.mystery is none)

  unlit = frame.render_to_texture(frame.width, frame.height, black.opaque(), (edit pass) => {
    pass.camera = camera
    draw_things(edit pass, world, sky)
  })

  frame.render_to_screen(black, (edit pass) => {
    pass.camera = camera
    pass.fill(
      pixel => expose(pixel.sample(unlit, pixel.uv).rgb() * sky.light_at(pixel.position_2d()))
    )
    scenery.draw_fireflies(edit pass, sky)
    signs.draw(edit pass, world, sky)
    cursor.draw(edit pass, intent, followed, world, sky)
  })
}

fn draw_things(edit pass: RenderPass, world: World, sky: Sky) {
  habitat = world.habitat
  ground.draw(edit pass, habitat.trails, sky)
  scenery.draw_ferns(edit pass, sky)
  garden.draw(edit pass, habitat, sky)
  leaves.draw(edit pass, fragments.lying(habitat.harvest, sky), sky)
  stones.draw(edit pass, habitat.stones, sky)
  twigs.draw(edit pass, habitat.bushes, sky)
  leaves.draw(edit pass, leaves.on_bushes(habitat.bushes, sky), sky)
  workers = world.ants.map(ant => ants.figure_of(ant, habitat.suspicions, sky))
  ants.draw(edit pass, [ants.queen(sky)] + workers, sky)
  leaves.draw(edit pass, fragments.held(world.ants, habitat.harvest, sky), sky)
}

// Lets bright colors roll off gently, where they'd otherwise be clipped.
fn expose(light: Rgb) -> Rgb { light.map(amount => shading.tanh(amount * 1.15)) }
