// Draws the world from the ground up.
import browser
import graphics { Frame, RenderPass }
import shading { Camera2d, Rgb, black, exp }
import ../rules/clock { tick_seconds }
import ../world/world { World }
import ./ground
import ./leaves
import ./sky { Sky }

pub fn draw(world: World, canvas: HTMLCanvasElement, camera: Camera2d) {
  var frame = Frame.new(canvas)
  pixel_size = camera.size.y / F32(frame.height)
  sky = Sky(F32(world.habitat.now) * tick_seconds, clock.hour_of_day(world.habitat.now), pixel_size)

  unlit = frame.render_to_texture(frame.width, frame.height, black.opaque(), (edit pass) => {
    pass.camera = camera
    draw_things(edit pass, world, sky)
  })

  frame.render_to_screen(black, (edit pass) => {
    pass.camera = camera
    pass.fill(
      pixel => expose(pixel.sample(unlit, pixel.uv).rgb() * sky.light_at(pixel.position_2d()))
    )
  })
}

fn draw_things(edit pass: RenderPass, world: World, sky: Sky) {
  ground.draw(edit pass, sky)
  leaves.draw(edit pass, leaves.on_bushes(world.habitat.bushes, sky), sky)
}

// Lets bright colors roll off gently, where they'd otherwise be clipped.
fn expose(light: Rgb) -> Rgb { light.map(amount => shading.tanh(amount * 1.15)) }
