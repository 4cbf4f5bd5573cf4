// The page's layout.
import browser
import widgets/dialog
import widgets/toasts
import widgets/tooltips
import ./viewer/aim
import ./viewer/double_taps { Tap }
import ./viewer/focus
import ./viewer/guide { Guide }
import ./viewer/inspector { Inspector }
import ./viewer/keys
import ./viewer/marks { Marks }
import ./viewer/more { More }
import ./viewer/panel { Panel }
import ./viewer/play
import ./viewer/portrait { AboutAnt }
import ./viewer/session { Ending }
import ./viewer/stage { Stage }
import ./viewer/toolbar { Toolbar }
import ./viewer/viewpoint
import ./viewer/wording

// Only the viewer can agree to lose a garden or a mystery.
claim before play.ask(request) { request is not :agree_to(_) or dialog.confirm returned true }

// The second half of a double click would be about the garden that the first half had just begun.
fn press(ending: Ending, event: PointerEvent) {
  if not double_taps.is_second_click(event) { play.ask(:end(ending)) }
}

view Page() {
  var is_guide_open = false
  var panel_box: HTMLElement? = none
  var dock: HTMLElement? = none

  <main
    class="dark"
    on.mount={focus.watch_clicks()}
    on.focusin={aim.take_from_keys()}
    on.keydown={
      double_taps.note_key(event)
      toolbar.press_key(event)
      keys.zoom_or_move(event)
    }
    on.keydown.enter={if keys.press_enter(event) is some(at) { play.ask(:tap(Tap { at })) }}
    on.keydown.escape={play.close_card()}
    on.pointerdown={double_taps.note_press_elsewhere(event)}
  >
    <div class="stage">
      <Stage on.tap={play.ask(:tap(value))}/>
      if play.open_card is some(card) { <Marks card={card} camera={viewpoint.lens.camera()}/> }
      if play.has_gpu == false {
        <p class="no-gpu">"This page needs a browser with WebGPU."</p>
      }
      if play.followed is some(ant) {
        <AboutAnt portrait={ant} on.close={viewpoint.show_all()}/>
      }
    </div>
    <div class="controls">
      <p class="hint">{wording.hint(toolbar.tool, play.intent, play.is_mystery)}</p>
      <Toolbar/>
    </div>
    <aside>
      <div class="panel" on.mount={@panel_box = element}>
        <hgroup>
          <h1>"The Garden Says No"</h1>
          <p>
            "Leafcutter ants can't tell a bad leaf from a good one. Their fungus can, but it takes hours to complain."
          </p>
        </hgroup>
        if play.latest is some(report) { <Panel report={report}/> }
      </div>
      <div class="dock" on.mount={@dock = element}>
        <More box={@panel_box} cover={@dock}>"More below, down to Every fragment"</More>
        if play.open_card is some(card) { <Inspector card={card}/> }
        <footer>
          if play.is_mystery {
            <button class="primary" on.click={press(:give_up, event)}>"Give up"</button>
          } else {
            <button class="primary" on.click={press(:start_mystery, event)}>
              "Solve a mystery"
            </button>
          }
          <button on.click={press(:start_over, event)}>"Start over"</button>
          <button on.click={@is_guide_open = true}>"Guide"</button>
        </footer>
      </div>
    </aside>
    if @is_guide_open { <Guide on.close={@is_guide_open = false}/> }
    <dialog.ConfirmDialog/>
    <toasts.ToastList/>
    <tooltips.Tooltips/>
  </main>
}
