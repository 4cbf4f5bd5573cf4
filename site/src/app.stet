// The page's layout.
import widgets/toasts
import widgets/tooltips
import ./viewer/panel { Panel }
import ./viewer/stage { Stage }
import ./viewer/toolbar { Toolbar }
import ./viewer/wording

view Page() {
  <main class="dark" on.keydown={toolbar.press_key(event)}>
    <div class="stage">
      <Stage/>
      <div class="controls">
        <p class="hint">{wording.hint(toolbar.tool, stage.intent)}</p>
        <Toolbar/>
      </div>
    </div>
    <aside>
      <hgroup>
        <h1>"The Garden Says No"</h1>
        <p>
          "Leafcutter ants can't tell a bad leaf from a good one. Their fungus can, but it takes hours to complain."
        </p>
      </hgroup>
      if stage.latest is some(report) { <Panel report={report}/> }
    </aside>
    <toasts.ToastList/>
    <tooltips.Tooltips/>
  </main>
}
