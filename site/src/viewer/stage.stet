// The canvas and its zoom buttons, and the pointers that tap and drag on it.
import browser
import icons { Icon }
import extra/gestures
import extra/zoomable/buttons
import ./aim
import ./double_taps { Tap }
import ./lens { most_zoom }
import ./viewpoint

pub var screen: HTMLCanvasElement? = none

var pointers = gestures.Pointers.new()

fn press_pointer(event: PointerEvent) {
  aim.give_to_pointer(event)
  if not double_taps.press_land(event) { return }

  // The other buttons are the browser's, and on a Mac so is a click with Ctrl.
  if event.button == 0 and not event.ctrl { @pointers.press(event) }
}

fn move_pointer(event: PointerEvent) {
  aim.give_to_pointer(event)
  if @pointers.move(event) is some(motion) { viewpoint.move_by_pointer(motion) }
}

pub view Stage(on.tap: Tap) {
  <canvas
    id="land"
    role="img"
    tabindex="0"
    aria-label="Leafcutter ants carry pieces of colored leaves from bushes to their fungus garden."
    on.mount={@screen = element}
    on.pointerdown={press_pointer(event)}
    on.pointermove={move_pointer(event)}
    on.pointerup={if @pointers.lift(event) { on.tap(double_taps.end_tap(event, viewpoint.lens)) }}
    on.pointercancel={@pointers.cancel(event)}
    on.pointerleave={aim.take_from_pointer()}
    on.wheel.prevent={viewpoint.move_by_pointer(gestures.wheel(event, always_zooms: true))}
    on.keyup={if event.key == "Tab" { aim.give_to_keys() }}
    on.blur={aim.take_from_keys()}
  ></canvas>
  if aim.is_by_keys { <div class="sight"><Icon name={icons.crosshair}/></div> }
  <div class="zoom">
    <buttons.Buttons
      can_zoom_in={viewpoint.lens.zoom.scale < most_zoom}
      can_zoom_out={viewpoint.lens.zoom.scale > 1.0}
      on.zoom={viewpoint.move_by_pointer(viewpoint.lens.about_middle(value))}
    />
  </div>
}
