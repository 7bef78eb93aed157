// The dialog that explains the field.
import widgets/dialog { Dialog }
import widgets/shortcuts
import ./aim
import ./meter
import ./tools

pub view Help(on.close) {
  <Dialog aria-label="How it works" on.close={on.close()}>
    // The focus would otherwise go to Close, and scroll a short window to the end.
    <h2 tabindex="-1" autofocus>"How it works"</h2>
    <p>
      "Every hand throws on every other beat, and the pattern repeats. Follow a club from hand to "
      "hand and it comes back to where it began, on the same beat of the pattern. That loop is its "
      "circuit, and each has a color."
    </p>
    <p>
      <b>"Drag a trail to another hand. "</b>
      "The club that was due there takes the landing that yours gives up, so every club still has a "
      "hand to meet it. A swap is refused if either club would have to land before it was thrown."
    </p>
    <p>
      "While you hold a throw, scroll or press ↑ and ↓ to change its height, or Escape to put it "
      "back. If a finger is holding it, tap Higher or Lower with another, or tap the field to put it "
      "back."
    </p>
    <p>
      "At other times, scroll, pinch or press + and − to zoom, and drag the grass or use the arrows "
      "to look around. Zoom out to see the top of a high throw, and press 0 for the opening view."
    </p>
    <p>
      <b>"Choose a length "</b>
      "of up to 12 beats, so long as the pattern already repeats in that many. Then choose a pair of "
      "beats, and a trail gives you its throw in that pair, or else its next. Above length 2 you can "
      "also raise or lower a throw over its own catcher, which is how 531 is made."
    </p>
    <p>
      "Point at a throw to read its juggler's part, from beat 1. “3p 3 3 3” is four-count: a pass of "
      "3 beats, and then three throws to oneself."
    </p>
    <p>
      <b>"Double-click or double-tap a trail "</b>
      "to spread its juggler's part round their ring, or press S for the part that's showing. Each "
      "pass then goes as many places round. A part isn't spread if the ring passes with another, or "
      "couldn't juggle it with the clubs that it has."
    </p>
    <p>"To weave a figure of your own, choose Solo and turn on Mirror."</p>
    <p>
      "This browser keeps the last pattern that you made or chose, with its length, and the page opens on it."
    </p>
    <shortcuts.Sheet commands={tools.commands}/>
    <shortcuts.Sheet commands={aim.commands}/>
    <shortcuts.Sheet commands={meter.commands}/>
    <footer><button class="primary" on.click={on.close()}>"Close"</button></footer>
  </Dialog>
}
