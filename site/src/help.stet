// The dialog that explains the field.
import widgets/dialog { Dialog }
import widgets/shortcuts
import ./aim
import ./tools

pub view Help(on.close) {
  <Dialog aria-label="How it works" on.close={on.close()}>
    // The focus would otherwise go to Close, and scroll a short window to the end.
    <h2 tabindex="-1" autofocus>"How it works"</h2>
    <p>
      "Every hand throws on every other beat, always to the same catcher. Follow a club from hand to "
      "hand and it comes back to where it began. That loop is its circuit, and each has a color."
    </p>
    <p>
      <b>"Drag a trail to another hand. "</b>
      "The club that was due there takes the landing that yours gives up, so every club still has a "
      "hand to meet it. A swap is refused if either club would have to land before it was thrown."
    </p>
    <p>
      "While you hold a throw, scroll or press ↑ and ↓ to change its height, or Escape to put it "
      "back. If a finger is holding it, tap Higher or Lower with another, or tap the field to put it "
      "back."
    </p>
    <p>
      "At other times, scroll, pinch or press + and − to zoom, and drag the grass or use the arrows "
      "to look around. Zoom out to see the top of a high throw, and press 0 for the opening view."
    </p>
    <p>"To weave a figure of your own, choose Solo and turn on Mirror."</p>
    <p>"This browser keeps the last pattern that you made or chose, and the page opens on it."</p>
    <shortcuts.Sheet commands={tools.commands}/>
    <shortcuts.Sheet commands={aim.commands}/>
    <footer><button class="primary" on.click={on.close()}>"Close"</button></footer>
  </Dialog>
}
