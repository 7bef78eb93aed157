# A Field of Jugglers

This page is for jugglers who invent passing patterns, and want to see one spread across a whole field. At night, 330 jugglers stand in rings and keep 990 lit clubs in the air. You drag a throw to another hand, and the club that was due there takes the landing that yours gives up, so every club still has a hand to meet it. Each club goes round a closed circuit, which glows in its own color as it would in a long photograph.

    stet run     # serves it at http://127.0.0.1:8080, for a browser that has WebGPU
    stet test    # runs the tests, which need Chromium and take about ten minutes
    stet prove   # proves the claims

Left alone, the field tours through named figures and invents new ones. Press `?` for the help, which lists the keys.

## An example: four-count round a ring

1. Click **Solo,** and give the jugglers ten seconds to learn it. The heading says "330 jugglers · 990 clubs · 330 circuits", since everyone is juggling alone.
2. Beside **Length,** click **4.** The pattern now has four beats.
3. Point at the trails of the juggler who's nearest you, in the middle of the front row, until their *part* reads "3 3 3 3" with the first 3 marked. The caption says "A throw of 3 beats, on a circuit of 4 throws and 3 clubs."
4. Drag that trail to the far hand of their neighbor on the right. The part becomes "3p 3 3 3", which is a pass and then three throws to oneself. The caption says "Join two circuits with a throw of 3 beats. The club that was due here keeps its 3 beats."
5. Let go. Those two are passing four-count, and the heading ends in "329 circuits".
6. Double-click the pass that you made. A notice says "60 jugglers now have that part.", and the heading ends in "271 circuits". The caption says "A throw of 3 beats, on a circuit of 240 throws and 180 clubs."
7. Reload the page, and the whole outer ring is still passing.

For 531, choose Solo and length 6, and raise a throw over its own catcher on beat 1 and again on beat 4. For a figure of your own, choose Solo and turn on **Mirror.**

## What's proved, checked and tested

**Proved.** No hand ever catches two clubs on one beat or throws one that it doesn't have, and there are always 990 clubs. Those rules, and the others that are listed as proved below, hold for every pattern and whatever you do, in any order. A proof says what an action does once it has been asked for and has finished. A lesson's steps, writing a pattern out to another length, tracing circuits, and checking and rebuilding kept throws are also proved to end without a panic. The other proofs don't rule out a panic or a hang on the way.

**Checked as it runs.** The loom that weaves a figure isn't proved. Each figure is checked before it's taught, by a check that's proved to accept just those that can be juggled, and the page panics if one fails. Every named figure passes in the tests, as do samples of invented ones and of arbitrary routes.

**Only tested.** The rules that are listed as not proved rest on tests alone. So does all that you see, including the picture, the captions, the layout and the reason that's given for a refusal. So does whether a click, a finger or a key asks for the right action on the right throw. Long runs of actions are compared with a plain model, and the layout is tried in 33 windows, with a mouse and with a touch screen.

## The rules

### The pattern

A pattern repeats after 2, 4, 6, 8, 10 or 12 beats, which count from 1. A juggler's hands throw on alternate beats, and a *turn* is a hand on one beat of the pattern. Each turn has its own throw, whose *height* is the number of beats until the catcher throws the club again. A *circuit* closes when its club is back on the same turn.

Proved:
- No hand catches two clubs on one beat or throws one that it doesn't have, and no club comes to a hand that isn't about to throw it.
- There are 990 clubs on every beat. The list that they're drawn from has each of them once, the GPU is handed 990, and the heading counts 990.
- A pattern starts as a cascade and changes only by swaps, which can reach any other of its length. A swap exchanges the landings of two throws, both the hands and the beats, and changes no other throw.
- A swap is refused if either club would land before it was thrown or on the same beat, if the new landing misses the catcher's turn, or if a throw would trade with itself. Every other swap is made, and a refused one changes nothing.
- The circuits are those of the present pattern. They're closed, follow the throws, and have each turn exactly once.

### Pointing at a throw

Proved:
- A hand's throws with the same catcher and height share a trail. Of those, the chosen pair's throw is picked, or else the next, going round.
- A part has its juggler's throw for each beat, in order, with just the passes and the one throw marked as such.

Not proved:
- Pointing at a trail or tapping it lights its circuit, and shows its juggler's part. The nearest trail is picked, to within two pixels of where it's drawn, at any zoom and height. A mouse or a pen reaches 10 pixels and a finger 18, and a pass wins over a throw to oneself that's about as near.
- The light goes out after five seconds, and the part goes with it unless a mouse is resting on its throw.
- Shift and the arrows can reach every hand, and light its throw in the chosen pair. When the pair or the length changes, a pointer stays on its trail, and the keys stay at their hand.
- G picks up the marked throw, or lets go of a held one. With no part showing, it takes the throw of the hand that the keys were last at.
- A key that's held down acts once, unless it undoes, redoes or moves something.

### Dragging a throw

Proved:
- A drag offers the swap that sends the held throw to the hand under the pointer, and refuses it just when the rules do. The offer is never out of date. Over the throw's own catcher it offers nothing, unless the length is above 2 and the throw has been raised or lowered, and then it offers that height.
- A drag is repeated six times round the field just when Mirror is on, even if that changes while it's held. The copies are on the same beat and are swapped in turn, and if any is refused they all are. Otherwise all six throws are made, and the only others that change are those that were due at their catchers.
- A drop makes just the swap that was offered. A refused drop puts the throw down, and changes nothing else.
- Choosing a figure or a pair, or changing the length, puts back a held throw.

Not proved:
- The right hand is found under the pointer. Green dots mark just the hands that can take the throw, and a swap that would be refused is red. One that's called a join leaves one circuit fewer, and a split one more. The part shows as an allowed swap would leave it.
- A dragged throw keeps about its height, and goes higher if it has far to go. If the other club can't spare the time, or any of Mirror's swaps would be refused, it's flattened. It never has to cover more than five paces a beat unless you lower it yourself.
- The wheel or ↑ and ↓ change its height, by up to four steps of two beats. While a finger holds it, another can tap Higher and Lower instead. Escape puts it back, as does a click or a second finger on the field.
- Letting go of the mouse on the field drops a held throw, even one that the keys picked up.
- Mirror's copies can run into each other, so that one already has its catcher before its turn comes. The drag is then allowed just if that throw has the right height too.

### Spreading a part

Proved:
- After a spread, everyone in the ring makes the juggler's throws, on the same beats and at the same heights. A throw to oneself stays one, a pass goes as many places round in the same direction, and nobody outside the ring has a throw changed. Each juggler has a ring and a place of their own.
- A spread is made just when the part has no pass to another ring, someone in the ring doesn't have it yet, and the field could then still be juggled with its 990 clubs. Otherwise nothing changes.

Not proved:
- A double click or tap on a trail spreads its juggler's part, and so does S for the part that's showing, unless a throw is held. Mirror makes no difference, and during a lesson it goes by the throws of that moment.
- The two taps may be up to half a second and 24 pixels apart. The first chooses the trail, and the second only has to be in reach of it. A third begins afresh, and a double tap on the grass does nothing.
- A notice says how many jugglers now have the part, or why it wasn't spread. The field couldn't be juggled if two of the part's throws land on one beat, if someone else in the ring passes with another ring, or if the ring would need more or fewer clubs than it has.
- The jugglers are drawn in those rings and places.

### Lengths and pairs

Above length 2, a *pair* of beats is chosen, such as 3–4, to say which of a hand's throws you want.

Proved:
- A length is allowed just when a figure is being learned, or every throw is made again that many beats later. A refused length, or the present one, changes nothing.
- A change of length keeps the figure's name, and finishes at once one that's being learned. Otherwise every hand makes the same throw as before on every beat. The beat goes on as it was, so the same clubs are in the same flights.
- The length changes only when one is chosen, or by Undo or Redo.
- The chosen pair is one that the pattern has. It changes only when one is chosen, or when the length changes, which makes it the first.

Not proved:
- The page says why a length is refused. A change of length may change the count of circuits, but moves no club in the picture.
- B and Shift+B go round the pairs. L and Shift+L pass over lengths that would be refused, or four-count could never get from 4 to 8. If they all would be, the page says why the nearest is.

### Figures and the tour

A *lesson* is the run of swaps that takes the field to a figure, whether you chose it, pressed Invent or left the tour on.

Proved:
- From any pattern, a lesson reaches any figure of two beats exactly, repeated to fill the length. Each step leaves one fewer to take.
- While a figure is named, the field is either juggling it or on its way there.
- A drop or a spread takes away the name and ends any lesson. The pattern then stays as it is until you change it, choose a figure or start the tour.
- A drop, a spread, a figure, a change of length, and an Undo or Redo that has a step to take all stop the tour. Only toggling it starts it again.
- The tour never begins to teach the very pattern that the field is juggling.
- Time changes no throw while one is held, or during a pause, which also stops the beat and the tour. A figure that's chosen in a pause is there at once.

Not proved:
- The field takes a lesson's steps as time passes, and the tour takes turns between named figures and inventions. No throw takes more than 10 beats on the way from one named figure to another.
- A figure is learned in the same steps and time at every length. The first step gives each hand whose throws vary a single throw, which is its first if that can be fitted in.

### Undo and Redo

Proved:
- A drop, a spread, a figure, a change of length and starting the tour are each one step of the history. Only those, Undo and Redo change it.
- An Undo straight after any of the first four brings back every throw and hue, with the name and any unfinished lesson, and a Redo makes the change again. An Undo and then a Redo never lose any of those.

Not proved:
- Undo goes back 200 steps. A new step clears Redo, even if it only starts the tour.

### Colors and trails

A *hue* is a place on the color wheel, and each figure turns the whole wheel.

Proved:
- Each turn's trail is easing toward its present throw, and all the turns of a circuit have one hue.
- When a drop or a spread splits a circuit into exactly two, their hues are at least an eighth of the wheel apart.
- A drop, a spread and each step of a lesson but the last keep the color of every circuit none of whose throws they change.
- Unless it finishes a figure, a change of length keeps the hue of a circuit whose clubs all had one.

Not proved:
- Trails settle on their arcs and colors. A club has its circuit's color, and flies only on its own beats.
- If a split's halves would be within a third of the wheel, one moves to the far side of it, so colors can depend on the order of edits. They stay apart until one loses or gains a throw, a change of length joins it to another circuit, or a figure has been learned.
- A figure that has been learned has its own colors, at every length. A change of length that joins circuits gives them one of their colors.
- A shared trail is no brighter than one throw's, and each stretch has the color of the club that last passed along it. But a lit circuit has the whole of it.

### The view and the layout

None of this is proved. It holds at every length, with a touch screen or a mouse, in any window of at least 360 by 550 or 640 by 360.
- Scroll, pinch or press + and − to zoom, and drag the grass or use the arrows to look around. Zooming out stops at the opening view, which 0 returns to, unless that hides the top of the highest trail. Then it goes on until that shows, with every other trail and juggler.
- The view never moves by itself. So if a high throw comes down, the view comes back in at the next zoom or pan.
- No button covers a hand in the opening view, which moves or shrinks to clear them, and is the same at every length. At any zoom, any hand can be dragged clear of them. Higher and Lower are exempt.
- In a small, wide window the lengths and the pairs go in the corners. There and on a phone, notices appear below the part. No notice covers the part, and a lone one covers none of the page's buttons.

### What the browser keeps

Proved:
- A kept pattern comes back throw for throw, with its length, its name and its hues. A figure that was still being learned comes back finished, and its hues are only tested.
- However damaged the kept text is, any pattern that's restored from it obeys the proved rules. The tour is then off, and there's nothing to undo.
- Only the code for a drop, a spread, a figure, Invent, a length, Undo and Redo can store anything.

Not proved:
- The pattern is kept after each of those, unless it was refused, was the present length or had no step to take. With two tabs, the latest change wins.
- The page opens directly on what's kept, at length 2 if that's from before there were lengths. A name that doesn't fit the throws is left out. With nothing kept, it opens on Pavilions at length 2, touring.
- If what's kept can't be read, can't be juggled or doesn't have 990 clubs, the page says so and opens as if nothing were kept. That text stays until the next change replaces it.
- If the browser won't keep a pattern, the page says so once a visit, and play goes on.

### While there's no GPU

Proved:
- Unless it has first found that the page has a GPU, nothing stores a pattern, picks up or drops a throw, spreads a part, chooses a figure, a length or a pair, toggles the tour or Mirror, undoes, redoes, zooms or pans.

Not proved:
- The page knows when it has a GPU, and says that it needs one. Pause doesn't work either, but the help does. A held throw is put back, and when the GPU returns you carry on where you were.

## Limits

- A swap changes the timing at once, while trails swing over to their new hands. So a throw's clubs may jump along it, or to the other throw. A trail that's still swinging is picked where it will settle.
- Mirror's copies are swapped in turn from the one that's held. In an uneven pattern it can, rarely, matter which of the six that is.
- Only a split into exactly two has to differ in color. Undo doesn't turn the color wheel back, and a reload can change every color of a pattern that has no name.
- Once a circuit's light has gone out, Shift and an arrow resume at the keys' last hand, even if a part is still showing.
- A pen counts as a mouse, so it gets no Higher and Lower.
- A tall window opens without the sides of the field, and needn't zoom out to them. A high throw in a lesson can leave the top of the opening view for a while.
- The heading, the part, the caption or a notice may lie over jugglers. A pointer goes through the first three. In a small window or on a touch screen it goes through a lone notice too, except at its ×.
- In a short window, Higher may lie over the lengths.
- Notices leave room for a part of two lines, which hold twelve passes of up to 999 beats.
- The page has only been tried in Chromium, with simulated fingers and a software GPU. Its frame rate on a real one hasn't been measured.

## The code

It's all in site/src, and a module's own tests are beside it.

| Part | Files |
|-|-|
| The rules | pattern, circuits, reach and repeats define patterns, and kaleidoscope and spread make Mirror's swaps and spreads. |
| Figures | field, route, motifs, figures and invention design them, loom makes them jugglable, lesson teaches them, and tour goes through them. |
| Play | world holds the state, which world/edits and world/time change. It uses drag and picking, and keepsake writes it as text. |
| Drawing | scene draws meadow, sky, jugglers, trails, clubs and guides, and film develops the lights. They share stage, arc, glow, hues, palette and shapes. opening and lens choose the view. |
| The page | app, controls and help are its views, with words from captions and notation. show has its one world, and display knows whether there's a GPU. |
| Input | requests passes what the viewer asks for to pointer, aim, meter, tools or show, if there's a GPU. attention says which throw they mean. |
| Proofs | Claims are beside their code. proofs/ has the lemmas, and the claims about Undo. |
| Tests | page_tests/ has those that open the page, with a file for each subject. helpers/ has the patterns, windows and steps that tests share. |

The page uses Stet's look, icons, dialog, toasts, tooltips and shortcuts, with extra/gestures and extra/undo. It leaves extra/zoomable, which enlarges markup and takes every drag as a pan. Here the canvas is redrawn at each zoom, and a drag may be a throw. It also leaves the `Taps` of extra/gestures, which only allows a third of a second for a double tap.
