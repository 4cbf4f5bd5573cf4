// The keys that zoom, move and tap the land. The page passes on every key, whatever has the focus.
import browser
import shading { Vec2 }
import extra/gestures
import ./aim
import ./focus
import ./stage
import ./viewpoint

// Whatever the viewer has tabbed to keeps the arrows.
pub fn zoom_or_move(event: KeyEvent) {
  canvas = stage.screen else return

  // `gestures.key` ignores a key whose target is inside the handler's element, as the canvas and
  // every button are here. It's `focus` that says whose a key is, so this turns that test off.
  for_land = KeyEvent { ..event, target_is_self: true }
  motion = gestures.key(for_land, F64(canvas.client_width), F64(canvas.client_height)) else return
  is_away = focus.has_tabbed_away()
  if focus.is_dialog_open() or (is_away and motion.scale == 1.0) { return }

  event.prevent_default()
  if not is_away { aim.give_to_keys() }
  viewpoint.move_by_keys(motion)
}

// Returns the place to tap. With nothing aimed at, Enter only takes aim, so it never acts on a
// place that wasn't marked.
pub fn press_enter(event: KeyEvent) -> Vec2? {
  if event.repeat or focus.is_dialog_open() or focus.has_tabbed_away() { return none }

  at = aim.place()
  if at is none { aim.give_to_keys() }
  at
}
