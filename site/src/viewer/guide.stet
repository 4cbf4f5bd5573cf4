// A dialog that explains what's on the screen.
import widgets/dialog
import widgets/shortcuts
import ./double_taps
import ./toolbar

pub view Guide(on.close) {
  // A press in this dialog doesn't reach the page's own handler.
  <dialog.Dialog
    class="guide"
    aria-label="How it works"
    on.close={on.close()}
    on.pointerdown={double_taps.note_press_elsewhere(event)}
  >
    // Otherwise the button would get the focus, and a short window would open at the end.
    <h2 tabindex="-1" autofocus>"How it works"</h2>
    <ol>
      <li><b>"Black spots"</b> " mark a harmful leaf. Only you can see them."</li>
      <li>
        <b>"A patch turns moldy"</b>
        " a few hours after it's fed such leaves. An hour here is ten seconds."
      </li>
      <li>
        <b>"Gardeners blame"</b>
        " whatever was recently added to that patch. Rings spread from it in the chief suspect's color."
      </li>
      <li>
        <b>"An ant says ⊘"</b>
        " when she turns against a color, and then wears it on her tail. She hears the news from nestmates, or smells it at the heap, and drops any leaf that she now mistrusts."
      </li>
      <li>
        <b>"A ring closes round a bush"</b>
        " as more foragers shun its color, and opens again as they forget."
      </li>
    </ol>
    <h3>"Ask the garden why"</h3>
    <ul>
      <li>
        <b>"Inspect a patch"</b>
        " with the microscope. Its card counts each bush's fragments there, those added in the last five hours, and the harmful ones. Rings on the land mark the patch and those bushes."
      </li>
      <li>
        <b>"A complaint"</b>
        " is that card as a gardener found it, when she examined a failing patch. Open one from the story, from a color in “What the ants believe”, or from an ant that you follow. Her tellings are how often the news was passed on to reach her."
      </li>
      <li>
        <b>"Inspect a bush"</b>
        " to see where its leaves go. Its card says whether it's harmful, and counts its fragments in each patch that holds any, and never those of another bush of its color. The land marks those patches by number."
      </li>
      <li>
        <b>"In a mystery,"</b>
        " a patch's card shows only colors, as the ants see them, and a bush's only its name, until it's over."
      </li>
    </ul>
    <h3>"Things to try"</h3>
    <ul>
      <li>"Frame an innocent color, by planting it beside a harmful bush."</li>
      <li>"Clear its name, by steering its river to another gate with stones."</li>
      <li>"Spoil every bush, and see what hunger does to the garden."</li>
    </ul>
    <h3>"Keys"</h3>
    <p>
      "Scroll, pinch or press + and - to zoom, and then drag or use the arrows to move about. The keys aim at the middle of the view, and Enter taps there. Escape closes a patch's card, a bush's or a complaint."
    </p>
    <shortcuts.Sheet commands={toolbar.commands}/>
    <footer><button class="primary" on.click={on.close()}>"Back to the ants"</button></footer>
  </dialog.Dialog>
}
