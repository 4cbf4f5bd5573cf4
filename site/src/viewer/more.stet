// A button that shows while a box has more below, and scrolls down to it.
import browser
import icons { Icon }

const slack_pixels = 12.0

fn left_to_scroll(box: HTMLElement) -> F64 {
  F64(box.scroll_height - box.client_height) - box.scroll_top
}

fn hidden_behind(cover: HTMLElement?, box: HTMLElement) -> F64 {
  over = cover else return 0.0
  box.get_bounding_client_rect().bottom - over.get_bounding_client_rect().top
}

// On a phone a box may not scroll itself. The whole page does, behind a `cover` at its foot. `step`
// is the share of the box's height that one press scrolls it by.
pub view More(box: HTMLElement?, cover: HTMLElement? = none, step: F64 = 1.0, children: view()) {
  var has_more = false

  // What's in the box grows by itself, with no event to say so.
  task measure {
    run while box is some(element)

    loop {
      @has_more = max(left_to_scroll(element), hidden_behind(cover, element)) > slack_pixels
      await sleep(200ms)
    }
  }

  fn scroll_down(element: HTMLElement) {
    if left_to_scroll(element) <= slack_pixels and cover is some(over) {
      window.scroll_by(0, over.get_bounding_client_rect().top)
    } else {
      element.scroll_by(0, F64(element.client_height) * step)
    }
  }

  if @has_more and box is some(element) {
    <button class="plain more" on.click={scroll_down(element)}>
      children()
      <Icon name={icons.chevrons_down}/>
    </button>
  }
}
