// The page's layout.
import widgets/toasts
import widgets/tooltips
import ./viewer/guide { Guide }
import ./viewer/panel { Panel }
import ./viewer/play
import ./viewer/portrait
import ./viewer/stage { Stage }
import ./viewer/toolbar { Toolbar }
import ./viewer/wording

view Page() {
  var is_guide_open = false

  <main class="dark" on.keydown={toolbar.press_key(event)}>
    <div class="stage">
      <Stage on.tap={play.ask(:tap(value))}/>
      if play.has_gpu == false {
        <p class="no-gpu">"This page needs a browser with WebGPU."</p>
      }
      if play.followed is some(ant) {
        <portrait.Card portrait={ant} on.close={stage.show_all()}/>
      }
      <div class="controls">
        <p class="hint">{wording.hint(toolbar.tool, play.intent, play.is_mystery)}</p>
        <Toolbar/>
      </div>
    </div>
    <aside>
      <hgroup>
        <h1>"The Garden Says No"</h1>
        <p>
          "Leafcutter ants can't tell a bad leaf from a good one. Their fungus can, but it takes hours to complain."
        </p>
      </hgroup>
      if play.latest is some(report) { <Panel report={report}/> }
      <footer>
        if play.is_mystery {
          <button class="primary" on.click={play.ask(:give_up)}>"Give up"</button>
        } else {
          <button class="primary" on.click={play.ask(:start_mystery)}>"Solve a mystery"</button>
        }
        <button on.click={play.ask(:start_over)}>"Start over"</button>
        <button on.click={@is_guide_open = true}>"Guide"</button>
      </footer>
    </aside>
    if @is_guide_open { <Guide on.close={@is_guide_open = false}/> }
    <toasts.ToastList/>
    <tooltips.Tooltips/>
  </main>
}
