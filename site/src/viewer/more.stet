// A button that shows while a box has more below, and scrolls down to it.
import browser
import icons { Icon }

fn left_to_scroll(box: HTMLElement) -> F64 {
  F64(box.scroll_height - box.client_height) - box.scroll_top
}

// Only a box's padding may be out of sight with no sign, and a pixel more for rounding.
fn slack(box: HTMLElement) -> F64 {
  padding = window.get_computed_style(box).get_property_value("padding-bottom")
  (padding.strip_suffix("px")?.to_float() else 0.0) + 1.0
}

fn hidden_behind(cover: HTMLElement?, box: HTMLElement) -> F64 {
  over = cover else return 0.0
  box.get_bounding_client_rect().bottom - over.get_bounding_client_rect().top
}

// How far one press scrolls a box. `rows` brings the first row that isn't wholly in sight up to its
// table's heading.
pub type Step = whole | half | rows

fn height_of(selector: Str, box: HTMLElement) -> F64 {
  (box.query_selector(selector) else panic("it isn't a table")).get_bounding_client_rect().height
}

fn pixels_in(step: Step, box: HTMLElement) -> F64 {
  height = F64(box.client_height)
  match step {
    :whole => height
    :half => height / 2.0
    :rows => {
      row = height_of("tbody tr", box)

      // It always passes one row, and a scroll is rounded to a pixel.
      seen = box.scroll_top + max(height - height_of("thead", box), row) + 1.0
      (seen / row).floor() * row - box.scroll_top
    }
  }
}

// On a phone a box may not scroll itself. The whole page does, behind a `cover` at its foot.
pub view More(
  box: HTMLElement?,
  cover: HTMLElement? = none,
  step: Step = :whole,
  children: view(),
) {
  var has_more = false

  // What's in the box grows by itself, with no event to say so.
  task measure {
    run while box is some(element)

    loop {
      @has_more = max(left_to_scroll(element), hidden_behind(cover, element)) > slack(element)
      await sleep(200ms)
    }
  }

  fn scroll_down(element: HTMLElement) {
    if left_to_scroll(element) <= slack(element) and cover is some(over) {
      window.scroll_by(0, over.get_bounding_client_rect().top)
    } else {
      element.scroll_by(0, pixels_in(step, element))
    }
  }

  if @has_more and box is some(element) {
    <button class="plain more" on.click={scroll_down(element)}>
      children()
      <Icon name={icons.chevrons_down}/>
    </button>
  }
}

// This goes last in a card that scrolls. Its sign stays at the card's foot, over what's there.
pub view Fold(card: HTMLElement?) {
  <div class="fold"><More box={card} step={:half}>"More"</More></div>
}
