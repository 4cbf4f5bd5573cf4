// The page's layout.
import widgets/toasts
import widgets/tooltips
import ./viewer/stage { Stage }
import ./viewer/toolbar { Toolbar }
import ./viewer/wording

view Page() {
  <main class="dark" on.keydown={toolbar.press_key(event)}>
    <div class="stage">
      <Stage/>
      <div class="controls">
        <p class="hint">{wording.hint(toolbar.tool, stage.intent)}</p>
        <Toolbar/>
      </div>
    </div>
    <toasts.ToastList/>
    <tooltips.Tooltips/>
  </main>
}
