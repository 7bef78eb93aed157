# A Field of Jugglers

At night, 330 jugglers stand in rings and keep 990 lit clubs in the air. Each hand throws on every other beat, in a pattern that repeats after 2 to 12 beats, so every club goes round a closed circuit. Each circuit has a color, and glows as it would in a long photograph. Left alone, the field tours through named figures and invents new ones, and it gets from each to the next one swap at a time.

    stet run     # serves it at http://127.0.0.1:8080, for a browser that has WebGPU
    stet test    # runs the tests
    stet prove   # proves the claims

## What you can do

- **Point at a trail,** or tap it, to light up its circuit and read its juggler's part, such as "3p 3 3 3".
- **Drag a trail to another hand.** The club that was due there takes the landing that yours gives up, which joins two circuits or splits one. Green dots mark the hands that can take it, and a swap that would be refused is red. While you hold it, the wheel or ↑ and ↓ change its height, and Escape puts it back. A finger gets Higher and Lower buttons, for another finger to tap.
- **Choose a length,** and then the pair of beats whose throws you want. For four-count, choose Solo and length 4, and drag one throw to a neighbor. For 531, choose length 6, and raise a throw over its own catcher on beat 1 and again on beat 4.
- **Double-click or double-tap a trail** to spread its juggler's part round their ring. Make 531 or four-count on one juggler, and the whole ring takes it up.
- **Without a pointer,** Shift and the arrows go from hand to hand, G picks up the marked throw or lets it go, and S spreads the part that's showing. L and Shift+L change the length, and B and Shift+B the pair.
- **Choose a figure,** or press **Invent.** For one of your own, choose **Solo** and turn on **Mirror,** which repeats each drag six times round the field.
- **Come back later.** The browser keeps your last pattern.
- **Scroll or pinch** to zoom, as far out as the highest throw needs, and drag the grass to look around. There's also Undo, Redo and Pause, and `?` lists the keys.

## The rules

### Proved

The proofs say what each action does once it's asked for. That a click, a finger or a key asks for the right action, on the right throw, is only tested, and so is the picture.

A *turn* is a hand on one beat of the pattern. A *lesson* is the run of swaps that takes the field to a figure. A *hue* is a place on the color wheel, and each figure turns the whole wheel. So the same hue isn't always the same color: Undo doesn't turn the wheel back, and a reload can change every color of a pattern that has no name.

**The pattern.** These hold of every pattern that the program can hold, at every length. A pattern starts as a cascade of its length, and [pattern.stet](site/src/pattern.stet) lets other code change it only by a swap.

- No hand ever catches two clubs on one beat.
- No hand throws a club that it doesn't have, and no club comes to a hand that isn't about to throw it.
- There are 990 clubs on every beat. The list that they're drawn from has each of them once, the GPU is handed 990, and the heading's count comes to 990. Where each is drawn is only tested.
- A swap exchanges the landings of two throws, both the hands and the beats, and changes no other throw.
- A swap is refused if either club would land before it was thrown, or on the same beat. It's also refused if the new landing misses the catcher's turn, or if a throw would trade with itself. Every other swap is made, and a refused one changes nothing. Which reason is given is only tested.
- The circuits that are found are closed, follow the throws, and have each turn exactly once ([circuits.stet](site/src/circuits.stet)).

**The world.** These hold whatever the viewer does, in any order ([world.stet](site/src/world.stet)).

- Its circuits are those of its present pattern.
- Each turn's trail is easing toward its present throw, and all the turns of a circuit have one hue ([glow.stet](site/src/glow.stet)). That they settle on those arcs, and on their hues' colors, is only tested.
- When a drop or a spread splits a circuit into exactly two, their hues are at least an eighth of the wheel apart ([hues.stet](site/src/hues.stet)). That they stay apart through later edits and lessons is only tested.
- A drop keeps the hue of every circuit none of whose throws it changes. An Undo and a Redo straight after it bring back the same hues.
- A spread keeps the color of every circuit none of whose throws it changes. So does each step of a lesson but the last.
- A drag offers the swap that sends the held throw to the hand under the pointer, and refuses it just when the rules do. The offer is never out of date ([drag.stet](site/src/drag.stet)). Over the throw's own catcher it offers nothing, unless the length is above 2 and the throw has been raised or lowered, and then it offers that height. Finding the hand, and choosing the height for any other, are only tested.
- A drag is mirrored just when Mirror is on, even if that changes while it's held. The six copies are on the same beat and are swapped in turn, and if any is refused they all are. Otherwise all six throws are made, and the only others that change are those that were due at their catchers ([kaleidoscope.stet](site/src/kaleidoscope.stet)).
- A drop makes just the swap that was offered. An Undo straight after it takes it back, and a Redo makes it again. A refused drop puts the throw down, and leaves the pattern, its history and all else as they were.
- After a spread, everyone in the ring makes the juggler's throws, on the same beats and at the same heights. A throw to oneself stays one, a pass goes as many places round, and nobody outside the ring has a throw changed ([spread.stet](site/src/spread.stet)). Each juggler has a ring and a place of their own, but that those are where they're drawn is only tested.
- A spread is made just when the part has no pass to another ring, someone in the ring doesn't have it yet, and the field could then still be juggled with its 990 clubs. Otherwise nothing changes. Which reason is given is only tested.
- A spread takes away the figure's name and ends any lesson. An Undo straight after it brings back every throw and hue, with the name and the lesson, and a Redo makes it again.
- An Undo straight after choosing a figure brings back the one before, with its name, and it goes on being learned if it wasn't finished. An Undo and then a Redo leave the pattern, its name and its lesson as they were.
- A length is allowed just when a figure is being learned, or every throw is made again that many beats later ([repeats.stet](site/src/repeats.stet)). A refused length, or the present one, changes nothing.
- A change of length finishes a figure that's being learned. If none is, every hand makes the same throw as before on every beat, and a circuit whose clubs all had one hue keeps it. The beat goes on as it was, so the clubs are the same ones in the same flights. That they're drawn in the same places is only tested.
- A change of length keeps the figure's name and puts back a held throw, and an Undo straight after it takes it back, lesson and all. The length changes only when one is chosen, or by Undo or Redo.
- The chosen pair is one that the pattern has. It changes only when one is chosen, which puts back a held throw, or when the length changes, which makes it the first.
- Of the throws that share a trail, the chosen pair's is picked, or else the next, going round ([picking.stet](site/src/picking.stet)). Finding the trail is only tested.
- A part has its juggler's throw for each beat, in order, with just the passes and the one throw marked as such ([notation.stet](site/src/notation.stet)). Whose part is shown, from which pattern, and how it's written, are only tested.
- Choosing a figure, changing the length, making a swap or a spread, and an Undo or Redo that has a step to take all stop the tour, and only toggling it starts it again.
- Starting the tour adds a step to the history. Only that, a drop, a spread, choosing a figure, a change of length, Undo and Redo change the history.
- After a drop or a spread, the pattern stays as it is until the viewer changes it, chooses a figure or starts the tour. Nor does time change one in which they're holding a throw. A pause stops the beat and the tour, and time changes no throw until it ends.
- The tour never begins to teach the very pattern that the field is juggling.
- While a figure is named, the field is either juggling it, repeated to fill the length, or on its way there.

**What's kept** ([keepsake.stet](site/src/keepsake.stet)).

- A kept pattern comes back throw for throw, with its length, its name and its hues. If a figure was still being learned, it comes back finished, and its hues are only tested.
- However damaged the kept text is, any pattern that's restored from it obeys all the rules above. The tour is then off, and there's nothing to undo. Checking the throws and rebuilding the pattern can't panic.
- Only the code for choosing a figure or a length, Invent, a drop, a spread, Undo and Redo can store anything in the browser. That the page stores the right pattern at the right time, and opens on it, is only tested.
- Nothing stores a pattern, makes a drop or a spread, chooses a figure or a length, toggles the tour, undoes or redoes, unless it has first found that the page has a GPU ([app.stet](site/src/app.stet)). That the page knows when it has one is only tested.

**Lessons** ([lesson.stet](site/src/lesson.stet)). From any pattern, a lesson reaches any figure of two beats, repeated to fill the length, exactly and by swaps. Any pattern can also be reached from any other of its length, all at once ([reach.stet](site/src/reach.stet)). Each step of a lesson ends, never panics, and leaves one fewer to take. That the world takes those steps as time passes is only tested.

A lesson's steps, writing a pattern out to another length and the tracing of circuits are proved to end without a panic. The other proofs say what's true once an action has finished, and don't rule out a panic or a hang on the way.

### Checked as it runs

The loom that weaves a figure isn't proved. Each figure is checked before it's taught, by a check that's proved to accept just those that can be juggled, and the page panics if one fails. Every named figure passes in the tests, as do samples of invented ones and of arbitrary routes.

### Only tested

- The pointer, fingers, the wheel, the keys and the buttons ask for the right things, and the keys can reach every hand. That includes what counts as a double tap, whose part is spread, and the number in the notice.
- The trail that's picked is the nearest of those that the GPU is given, to within a pixel. One that's still swinging over to a new hand is picked where it will settle.
- A dragged throw gets the height that's described below, and the green dots are on just the hands that can take it.
- Longer runs of Undo and Redo, among drops, spreads, figures, lengths, pairs and the tour, agree with a plain model.
- The page keeps each of the viewer's changes and opens on the last. It keeps nothing for a refused drop or spread, the present length, or an Undo or Redo with no step to take, and it says when a pattern can't be kept or restored. What was kept before there were lengths still opens.
- A held throw is put back when the GPU goes, and no key or gesture changes the view, the pair, Mirror or Pause until it's back.
- The tour's order and timing, and that no throw takes more than 10 beats on the way from one named figure to another. One that high can leave the top of the opening view for a while.
- A figure has its usual colors at every length, and is learned in the same steps.
- If a trail goes above the window, zooming out shows it with every other trail and juggler, in windows of several shapes.
- The picture shows the trails, clubs, jugglers, guides and scenery where they belong, and a circuit lights up when it's followed. A club flies only on its own beats, a shared trail is as bright as one throw's, and a lit circuit has the whole of it.
- No hand opens under a button, each can be dragged clear at any zoom, and notices keep off the part and the buttons. That's tried in 33 windows from the smallest up, with a mouse and with a touch screen.
- The captions and the count of circuits match the pattern. A swap that's called a join leaves one circuit fewer, and a split one more.

The pictures were checked on a software GPU only, so the frame rate on a real one hasn't been measured. Fingers were only simulated, and the layout only measured, in Chromium.

## What was decided where the brief is silent

- A throw takes at least one beat. Its count includes the moment that the catcher carries the club.
- A dragged throw keeps about its height, and goes higher if it has far to go. If the other club can't spare the time, or with Mirror on if any of the six swaps would be refused, it's flattened, but never to more than five paces a beat unless you lower it yourself.
- A swap changes the whole pattern at once. Trails swing over to their new hands, and take their clubs with them. But the timing changes at once, so if a throw's beats change, its clubs jump along it, and one may move to the other throw.
- Mirror's six copies can run into each other, so that one already has its catcher before its turn comes. The drag is then allowed if that throw has the right height too, and refused if it doesn't. They're swapped in turn from the one that's held, so in an uneven pattern it can, rarely, matter which of the six that is.
- A figure that's chosen during a pause appears at once. Choosing a figure puts back any throw that's held.
- The tour stops as soon as you change the pattern or choose a figure. Undo goes back 200 steps, and gives each circuit back its place on the color wheel, but leaves the wheel turned as it is.
- If a split's halves would be within a third of the wheel, one moves to the far side of it. An eighth would be too little among the oranges and reds. They stay so until one of them loses or gains a throw, a change of length joins it to another circuit, or a figure has been learned.
- The opening view moves up or down to clear the buttons, and shrinks if it has to. It leaves room for the pairs even at length 2, so that a change of length doesn't move it. The heading, the part and the caption may lie over jugglers, but a pointer goes through them.
- A tall window opens without the sides of the field, and only zooms out further if it can't show the top of the highest trail. The view never moves by itself, so if that throw comes down, it comes back in at the next zoom or pan.
- The circuits' hues are kept with a pattern, so a split's halves still differ after a reload. A kept name that doesn't fit the throws is left out. What can't be restored stays in the browser until the next change replaces it.
- A change of length that joins circuits of different colors gives them one of those colors.
- Each stretch of a shared trail has the color of the club that last passed along it, unless one of its circuits is lit.
- A figure repeats in any length, so every length is allowed while one is being learned.
- The first step toward a figure gives each hand whose throws vary a single throw, its first if that can be fitted in. From there the lesson goes as it does at length 2.
- L and Shift+L pass over lengths that would be refused, or four-count could never get from 4 to 8. If none is left that way, the page says why the nearest is refused.
- When the pair or the length changes, a pointer stays on its trail, and the keys stay at their hand.
- A part stays while a mouse rests on its throw. After a tap, a key, a drop or a spread, it goes when the circuit's light does, in five seconds.
- In a small, wide window the lengths and the pairs go in the corners. There and on a phone, notices appear below the part, and leave it room for two lines, which hold twelve passes of up to 999 beats. So a notice may lie over jugglers for a few seconds. A lone one lets the pointer through to them, except at its ×.
- A part isn't spread if the field couldn't then be juggled with its 990 clubs. That's so if two of its throws land on one beat, if someone else in the ring passes with another ring, or if the ring would need more or fewer clubs than it has.
- A double tap's first tap chooses the trail, and the second only has to be in reach of it, since a finger strays. It also has to be within 24 pixels of the first, and a third tap begins afresh.
- While a figure is being learned, a spread goes by the throws that are being made at that moment.
- A key that's held down acts once, unless it undoes, redoes or moves something.

## What the owner decided

- **While there's no GPU, no click, tap or key changes the pattern,** its history or what's kept, and a held throw is put back. The help still opens. When the GPU returns, the viewer carries on where they were.
- **A trail is picked where it's drawn,** to within two pixels, at any zoom and height. A mouse reaches 10 pixels and a finger 18, and a pass wins over a throw to oneself that's about as near.
- **No button covers a hand in the opening view,** and at any zoom any hand can be dragged clear of them all. Higher and Lower are exempt. **No notice covers the part,** and a lone one covers none of the page's buttons. All of that holds at every length, with a touch screen or a mouse, in any window of at least 360 by 550 or 640 by 360.
- **A double click or tap on a trail spreads its juggler's part round their ring.** So does S, for the part that's showing, unless a throw is held. The two clicks or taps may be up to half a second apart. A double one on the grass does nothing.
  - Everyone in the ring then makes that juggler's throws, on the same beats and at the same heights. A throw to oneself stays one, and a pass goes as many places round the ring, in the same direction. The length and the chosen pair stay, and Mirror makes no difference.
  - A spread is made for the whole ring or not at all. Nobody outside the ring has a throw changed, and a circuit none of whose throws changes keeps its color.
  - A spread counts as a drop. It's one step for Undo, which brings back every throw and color. It stops the tour and any lesson, takes away the figure's name, and is kept. A notice says how many jugglers have the part.
  - A part with a pass to another ring isn't spread, nor is one that the whole ring has already. Whenever a part isn't spread, a notice says why, and nothing changes.
- **A pattern is 2, 4, 6, 8, 10 or 12 beats long.** Beats count from 1, a juggler's hands take turns, and a hand has its own throw for each of its turns.
  - A length is allowed just when the pattern already repeats in that many beats. Otherwise the page says why not, and nothing changes. Choosing the present length does nothing.
  - A change of length is one step for Undo. It stops the tour, puts back a held throw and keeps a figure's name. A figure that's being learned is finished first, at once. Apart from that, it alters no throw on any beat, and moves no club.
  - Figures, Invent and the tour leave the length alone. A figure repeats to fill it, in its usual colors, and takes no longer to learn.
  - The browser keeps the length with the pattern, after a change of length too. A pattern that was kept before there were lengths opens at 2, as does a first visit.
- **Above length 2, a pair of beats is chosen.** It starts at 1–2, and returns there when the length changes. Undo doesn't record it. Choosing one puts back a held throw.
  - A hand's throws with the same catcher and height share one trail. Pointing at it picks the chosen pair's throw, or else the next one after that, going round. The keys that go from hand to hand take the chosen pair's throws.
  - A dragged throw trades landings with the club that's due in that hand on that beat, in every repeat. Mirror's six copies are all on the same beat.
  - Above length 2, a throw that's raised or lowered over its own catcher is offered at that height, and is refused if it would trade with itself.
- **A circuit closes when its club is back in the same hand on the same beat of the pattern.** So a change of length may change their count. That's no split: a circuit whose clubs all had one color keeps it. Each club has its circuit's color, a shared trail is no brighter than one throw's, and a lit circuit shows whole, in its own color.
- **A juggler's part is shown while a throw is pointed at or held,** as in "3p 3 3 3", with that throw marked. While an allowed swap is offered, it's shown as it would become. G picks up the marked throw whenever a part is showing, and otherwise the throw of the hand that the keys were last at.
- **A pattern outlasts a reload.** After each allowed drop, spread, choice of figure, Invent, change of length, Undo or Redo, the browser keeps the resulting pattern, with its name if it has one. A figure that's still being learned is kept as it will be when finished.
  - The tour never changes what's kept, nor does a held or refused throw. With two tabs, the latest change wins.
  - The page opens directly on what's kept, with the tour off and nothing to undo. With nothing kept, it opens on Pavilions, touring.
  - If what's kept can't be read, can't be juggled or doesn't have 990 clubs, the page opens as if nothing were kept, and says that the pattern couldn't be restored.
  - If the browser won't keep a pattern, the page says so once a visit, and play goes on.
- **The two halves of a split never settle on like colors.** When a drop, or its Redo, leaves one circuit's turns as exactly two circuits, they're at least an eighth of the color wheel apart. So colors can depend on the order of edits. Circuits that a drop doesn't touch keep their colors, and a chosen figure always has its own.
- **A finger can change a throw's height.** While it holds one, Higher and Lower are shown, and another finger's tap on them does what ↑ and ↓ do. A second finger anywhere else on the field puts the throw back.
- **Zooming out goes on until the top of the highest trail is in the window.** If it's there already, zooming out stops at the opening view, which 0 returns to. So an upright phone needn't zoom out to the field's sides.
- **The tour skips a stop** whose figure the field is already juggling.
- **These stay as they are.** Clubs may jump when a swap changes their timing. Mirror swaps in turn from the held throw. A figure that's chosen in a pause appears at once, and Undo resumes an unfinished one. The loom is checked as it runs. These stay too:
  - Undo, and reloading a pattern that has no name, may leave the color wheel turned.
  - Only a split into exactly two has to differ in color.
  - Letting go of the mouse on the field drops a throw that the keys are holding.
  - Starting the tour clears Redo.
  - A pen counts as a mouse.

## The code

It's all in site/src.

| Part | Files |
|-|-|
| The rules | pattern, circuits, reach and repeats, with their lemmas in proofs/ |
| Figures | field, route, motifs, figures and invention design them, loom makes them jugglable, and lesson teaches them |
| Play | world, keepsake, tour, drag, kaleidoscope, spread (with its lemmas in proofs/spread), picking, opening, lens |
| Drawing | scene draws meadow, sky, jugglers, trails, clubs and guides, and film develops the lights. They share stage, arc, glow, hues (with its lemmas in proofs/hues), palette and shapes |
| The page | app, show, pointer, aim, meter, tools, controls, captions, notation, help |

The page uses Stet's look, icons, dialog, toasts, tooltips and shortcuts, with extra/gestures and extra/undo. It leaves extra/zoomable, which enlarges markup and takes every drag as a pan. Here the canvas is redrawn at each zoom, and a drag may be a throw. It also leaves the `Taps` of extra/gestures, which only allows a third of a second for a double tap.
