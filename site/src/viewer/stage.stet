// The canvas, and the pointer and keys that move about on it.
import browser
import icons { Icon }
import shading { Vec2 }
import extra/gestures { Motion }
import extra/zoomable/buttons
import ../rules/harvest { AntId }
import ./double_taps { Tap }
import ./focus
import ./lens { Lens, most_zoom }

const following_zoom = 3.5

pub var screen: HTMLCanvasElement? = none
pub var lens = Lens()
pub var followed: AntId? = none

// The mouse aims at the pixel under it, and the keys at the middle of the view. The aim belongs to
// whichever was used last. A finger has none.
type Aim = nowhere | mouse(x: F64, y: F64) | middle

var pointers = gestures.Pointers.new()
var aim = Aim.nowhere
var wanted_zoom = following_zoom

// The place on the land that the hint and the ring are about, and that Enter taps.
pub fn aimed_at() -> Vec2? {
  match @aim {
    :nowhere => none
    :mouse(x, y) => @lens.land_at(x, y)
    :middle => @lens.middle()
  }
}

pub fn fit(canvas: HTMLCanvasElement) {
  @lens.resize(F64(canvas.client_width), F64(canvas.client_height))
}

// ## Following an ant

pub fn follow(ant: AntId) {
  (@followed, @wanted_zoom) = (ant, max(@lens.zoom.scale, following_zoom))
}

pub fn keep_up_with(at: Vec2, seconds: F64) {
  @lens.drift_toward(at, @wanted_zoom, 1.0 - (seconds * -4.0).exp())
}

pub fn show_all() {
  @followed = none
  @lens.follow(@lens.about_middle(0.0))
}

// ## Input

fn move_view(motion: Motion) {
  @lens.follow(motion)
  keep_or_let_go(motion)
}

// Zooming keeps the ant in view, but panning lets her go.
fn keep_or_let_go(motion: Motion) {
  @wanted_zoom = @lens.zoom.scale
  if motion.scale == 1.0 or @wanted_zoom == 1.0 { @followed = none }
}

fn aim_with(event: PointerEvent) {
  @aim = if event.touch { :nowhere } else { :mouse(event.x, event.y) }
}

fn press_pointer(event: PointerEvent) {
  aim_with(event)
  if not double_taps.press_land(event) { return }

  // The other buttons are the browser's, and on a Mac so is a click with Ctrl.
  if event.button == 0 and not event.ctrl { @pointers.press(event) }
}

fn move_pointer(event: PointerEvent) {
  aim_with(event)
  if @pointers.move(event) is some(motion) { move_view(motion) }
}

// The page passes on every key. Whatever the viewer has tabbed to keeps the arrows.
pub fn press_key(event: KeyEvent) {
  canvas = @screen else return
  for_land = KeyEvent { ..event, target_is_self: true }
  motion = gestures.key(for_land, F64(canvas.client_width), F64(canvas.client_height)) else return
  is_away = focus.has_tabbed_away()
  if focus.is_dialog_open() or (is_away and motion.scale == 1.0) { return }

  event.prevent_default()
  if not is_away { @aim = :middle }
  @lens.steer(motion)
  keep_or_let_go(motion)
}

// Returns the place to tap. With nothing aimed at, Enter only takes aim, so it never acts on a
// place that wasn't marked.
pub fn press_enter(event: KeyEvent) -> Vec2? {
  if event.repeat or focus.is_dialog_open() or focus.has_tabbed_away() { return none }

  at = aimed_at()
  if at is none { @aim = :middle }
  at
}

pub fn put_sight_away() {
  if @aim is :middle { @aim = :nowhere }
}

pub view Stage(on.tap: Tap) {
  <canvas
    id="land"
    role="img"
    tabindex="0"
    aria-label="Leafcutter ants carry pieces of colored leaves from bushes to their fungus garden."
    on.mount={@screen = element}
    on.pointerdown={press_pointer(event)}
    on.pointermove={move_pointer(event)}
    on.pointerup={if @pointers.lift(event) { on.tap(double_taps.end_tap(event, @lens)) }}
    on.pointercancel={@pointers.cancel(event)}
    on.pointerleave={if @aim is :mouse(_, _) { @aim = :nowhere }}
    on.wheel.prevent={move_view(gestures.wheel(event, always_zooms: true))}
    on.keyup={if event.key == "Tab" { @aim = :middle }}
    on.blur={put_sight_away()}
  ></canvas>
  if @aim is :middle { <div class="sight"><Icon name={icons.crosshair}/></div> }
  <div class="zoom">
    <buttons.Buttons
      can_zoom_in={@lens.zoom.scale < most_zoom}
      can_zoom_out={@lens.zoom.scale > 1.0}
      on.zoom={move_view(@lens.about_middle(value))}
    />
  </div>
}
