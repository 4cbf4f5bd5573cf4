// Who gets the keys. A click leaves the focus on nothing but the land, so whatever else has it was
// tabbed to, and may keep Enter and the arrows for itself.
import browser

var latest_click: UIEvent? = none

pub fn is_dialog_open() -> Bool { document.query_selector("dialog[open]") is not none }

fn holder() -> HTMLElement? {
  document.query_selector(":focus:not(main, #land, dialog, dialog *)")?.as<HTMLElement>()
}

pub fn has_tabbed_away() -> Bool { holder() is not none }

fn let_go() {
  if holder() is some(element) { element.blur() }
}

// A dialog or a card that a click closes gives the focus back to the button that opened it, while
// that click is still being handled. A key's click has no count.
fn is_handling_click() -> Bool {
  @latest_click is some(click) and click.detail > 0 and click.event_phase != 0
}

// These capture, since a dialog keeps its events from the page.
pub fn watch_clicks() {
  document.on_mouseup(_ => let_go(), capture: true)
  document.on_click(event => @latest_click = event, capture: true)
  document.on_focusin(_ => if is_handling_click() { let_go() })
}
