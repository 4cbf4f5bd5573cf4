// A button that shows while a box has more below, and scrolls down to it.
import browser
import icons { Icon }

pub view More(box: HTMLElement?, children: view()) {
  var has_more = false

  // What's in the box grows by itself, with no event to say so.
  task measure {
    run while box is some(element)

    loop {
      @has_more = F64(element.scroll_height - element.client_height) - element.scroll_top > 12.0
      await sleep(200ms)
    }
  }

  if @has_more and box is some(element) {
    <button class="plain more" on.click={element.scroll_by(0, element.client_height)}>
      children()
      <Icon name={icons.chevrons_down}/>
    </button>
  }
}
