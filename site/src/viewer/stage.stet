// The canvas, and the loop that steps the world and draws it there.
import browser
import gpu
import graphics
import shading { Vec2 }
import extra/gestures
import extra/zoomable/buttons
import widgets/toasts
import ../draw/scene
import ../rules/clock { ticks_per_second }
import ./lens { Lens, most_zoom }
import ./report { Report }
import ./session { Intent, Session }
import ./toolbar
import ./wording

var screen: HTMLCanvasElement? = none
var has_gpu: Bool? = none
var lens = Lens()
var pointers = gestures.Pointers.new()
var hover: (F64, F64)? = none
var taps: List<Vec2> = []

// What a tap would do where the pointer is.
pub var intent = Intent.nothing

pub var latest: Report? = none

// A browser may take its GPU away, as after a long sleep, and then have none for a while.
task find_gpu {
  loop {
    @has_gpu = await gpu.start()
    if @has_gpu == true {
      await gpu.lost()
      @has_gpu = none
    }

    await sleep(2s)
  }
}

// The world keeps nothing on the GPU, so it carries on if that's lost.
task play {
  run while @screen is some(canvas)

  var session = Session.opening()
  var last_frame = await Window.next_frame(), ticks_due = 0.0, report_due = 0.0
  loop {
    now = await Window.next_frame()

    // A hidden tab gets no frames, so the gap is limited.
    seconds = min(now - last_frame, 250.0) / 1000.0
    last_frame = now
    ticks_due += seconds * F64(ticks_per_second * toolbar.speed.factor)
    while ticks_due >= 1.0 {
      session.step()
      ticks_due -= 1.0
    }

    @lens.resize(F64(canvas.client_width), F64(canvas.client_height))
    use_tool(edit session)
    if now >= report_due { (@latest, report_due) = (report.of(session), now + 200.0) }
    if @has_gpu == true {
      graphics.resize_to_display(canvas, most_pixels: 3_000_000)
      scene.draw(session, @intent, F32(ticks_due), canvas, @lens.camera())
    }
  }
}

fn use_tool(edit session: Session) {
  for at in replace(edit @taps, []) {
    outcome = session.tap(toolbar.tool, at)
    if outcome is :blocked(obstacle) { toasts.show(wording.refusal(obstacle), duration: 2.5s) }
  }

  @intent = if @hover is some((x, y)) {
    session.intent(toolbar.tool, @lens.land_at(x, y))
  } else {
    :nothing
  }
}

fn move_pointer(event: PointerEvent) {
  @hover = if event.touch { none } else { (event.x, event.y) }
  if @pointers.move(event) is some(motion) { @lens.follow(motion) }
}

// The arrows pan, + and - zoom, and Enter taps the middle of the view.
fn press_key(event: KeyEvent) {
  canvas = @screen else return
  if event.key == "Enter" { return @taps.push(@lens.middle()) }
  motion = gestures.key(event, F64(canvas.client_width), F64(canvas.client_height)) else return
  event.prevent_default()
  @lens.follow(motion)
}

pub view Stage() {
  <canvas
    role="img"
    tabindex="0"
    aria-label="Leafcutter ants carry pieces of colored leaves from bushes to their fungus garden."
    on.mount={@screen = element}
    on.pointerdown={@pointers.press(event)}
    on.pointermove={move_pointer(event)}
    on.pointerup={if @pointers.lift(event) { @taps.push(@lens.land_at(event.x, event.y)) }}
    on.pointercancel={@pointers.cancel(event)}
    on.pointerleave={@hover = none}
    on.wheel.prevent={@lens.follow(gestures.wheel(event, always_zooms: true))}
    on.keydown={press_key(event)}
  ></canvas>
  <buttons.Buttons
    can_zoom_in={@lens.zoom.scale < most_zoom}
    can_zoom_out={@lens.zoom.scale > 1.0}
    on.zoom={@lens.magnify(value)}
  />
  if @has_gpu == false {
    <p class="no-gpu">"This page needs a browser with WebGPU."</p>
  }
}
