// The page: it steps the world as time passes, and draws it on each frame.
import browser
import gpu
import graphics
import shading { Camera2d, vec2 }
import ./draw/scene
import ./rules/clock { ticks_per_second }
import ./world/land
import ./world/world { World }

var screen: HTMLCanvasElement? = none
var has_gpu: Bool? = none

// A browser may take its GPU away, as after a long sleep, and then have none for a while.
task find_gpu {
  loop {
    @has_gpu = await gpu.start()
    if @has_gpu == true {
      await gpu.lost()
      @has_gpu = none
    }

    await sleep(2s)
  }
}

// The world keeps nothing on the GPU, so it carries on if that's lost.
task play {
  run while @screen is some(canvas)

  var world = World.opening(1)
  var last_frame = await Window.next_frame(), ticks_due = 0.0
  loop {
    now = await Window.next_frame()

    // A hidden tab gets no frames, so the gap is limited.
    ticks_due += min(now - last_frame, 250.0) / 1000.0 * F64(ticks_per_second)
    last_frame = now
    while ticks_due >= 1.0 {
      world.step()
      ticks_due -= 1.0
    }

    if @has_gpu == true {
      graphics.resize_to_display(canvas, most_pixels: 3_000_000)
      shape = vec2(F32(canvas.width), F32(canvas.height))
      size = shape * max(land.size.x / shape.x, land.size.y / shape.y)
      scene.draw(world, F32(ticks_due), canvas, Camera2d { top_left: (land.size - size) / 2, size })
    }
  }
}

view Page() {
  <main>
    <canvas role="img" aria-label="A nest of leafcutter ants" on.mount={@screen = element}></canvas>
    if @has_gpu == false { <p>"This page needs WebGPU."</p> }
  </main>
}
