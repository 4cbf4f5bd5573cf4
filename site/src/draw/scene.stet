// Draws the world from the ground up.
import browser
import graphics { Frame, RenderPass }
import shading { Camera2d, Rgb, black }
import ../world/world { World }
import ./ants
import ./fragments
import ./ground
import ./leaves
import ./sky { Sky }
import ./twigs

pub fn draw(world: World, between_ticks: F32, canvas: HTMLCanvasElement, camera: Camera2d) {
  var frame = Frame.new(canvas)
  pixel_size = camera.size.y / F32(frame.height)
  sky = Sky(world.habitat.now, between_ticks, pixel_size)

  unlit = frame.render_to_texture(frame.width, frame.height, black.opaque(), (edit pass) => {
    pass.camera = camera
    draw_things(edit pass, world, sky)
  })

  frame.render_to_screen(black, (edit pass) => {
    pass.camera = camera
    pass.fill(
      pixel => expose(pixel.sample(unlit, pixel.uv).rgb() * sky.light_at(pixel.position_2d()))
    )
  })
}

fn draw_things(edit pass: RenderPass, world: World, sky: Sky) {
  harvest = world.habitat.harvest
  ground.draw(edit pass, world.habitat.trails, sky)
  leaves.draw(edit pass, harvest.pile(:ground).items.map(item => fragments.dropped(item, sky)), sky)
  twigs.draw(edit pass, world.habitat.bushes, sky)
  leaves.draw(edit pass, leaves.on_bushes(world.habitat.bushes, sky), sky)
  ants.draw(edit pass, world.ants.map(ant => ants.figure_of(ant, sky)), sky)
  loads = world.ants.filter_map(ant => fragments.carried(try harvest.load(ant.id), ant, sky))
  leaves.draw(edit pass, loads, sky)
}

// Lets bright colors roll off gently, where they'd otherwise be clipped.
fn expose(light: Rgb) -> Rgb { light.map(amount => shading.tanh(amount * 1.15)) }
