// Makes a double click or a double tap count once. The page tells this file of every press and key,
// and asks it which of them count.
import shading { Vec2 }
import ./lens { Lens }
import ./session { Session, Tool }

// Two presses that are this close are the halves of one double click.
const most_milliseconds = 500.0
const most_pixels = 20.0

// The latest press on anything but the land.
var press_elsewhere: PointerEvent? = none

// `last_tap` is forgotten at the next press or key. It's that press's `first_half` if the two make
// a double click.
var last_tap: PointerEvent? = none
var first_half: PointerEvent? = none

fn is_second_half(event: PointerEvent, earlier: PointerEvent?) -> Bool {
  first = earlier else return false
  event.time_stamp - first.time_stamp < most_milliseconds
    and (event.client_x - first.client_x).hypot(event.client_y - first.client_y) < most_pixels
}

// ## Off the land

pub fn note_key(event: KeyEvent) {
  if not event.repeat { @last_tap = none }
}

pub fn note_press_elsewhere(event: PointerEvent) { (@press_elsewhere, @last_tap) = (event, none) }

// The browser counts a button's clicks.
pub fn is_second_click(event: PointerEvent) -> Bool { event.click_count > 1 }

// ## On the land

// Returns false if the press is to be ignored. That's when a double click began on a button that
// went away, as a dialog's do, and has ended on the land behind it.
pub fn press_land(event: PointerEvent) -> Bool {
  // Otherwise the page would go on to note it as a press elsewhere.
  event.stop_propagation()
  @first_half = if is_second_half(event, @last_tap) { @last_tap } else { none }
  @last_tap = none
  not is_second_half(event, @press_elsewhere)
}

// `just_after` is the spot that was tapped a moment ago, if that's only a few pixels away. Whether
// the tap counts depends on what's there, so it's left to `is_repeat`, once the session is at hand.
pub data Tap { at: Vec2, just_after: Vec2? = none }

// The tap that ends as this pointer lifts. The view may have moved since the first half, so both
// spots are taken as it is now.
pub fn end_tap(event: PointerEvent, lens: Lens) -> Tap {
  @last_tap = event
  Tap {
    at: lens.land_at(event.x, event.y),
    just_after: @first_half.map(first => lens.land_at(first.x, first.y)),
  }
}

// A second half is a repeat, unless the tool would act on a bush, a stone or a patch that it
// wouldn't at the first. Ants don't count, since another may have walked there.
pub fn Tap.is_repeat(self, tool: Tool, session: Session) -> Bool {
  first = @just_after else return false
  intent = session.intent(tool, @at)
  intent is :plant(_, _) | :add_stone(_) | :follow(_) | :blocked(_) | :nothing
    or intent == session.intent(tool, first)
}
