# A Field of Jugglers

At night, 330 jugglers stand in rings and keep 990 lit clubs in the air. Each hand throws on every other beat, always to the same catcher, so every club goes round a closed circuit. Each circuit has a color, and glows as it would in a long photograph. Left alone, the field tours through named figures and invents new ones, and it gets from each to the next one swap at a time.

    stet run     # serves it at http://127.0.0.1:8080, for a browser that has WebGPU
    stet test    # runs the tests
    stet prove   # proves the claims

## What you can do

- **Point at a trail,** or tap it, to light up its circuit.
- **Drag a trail to another hand.** The club that was due there takes the landing that yours gives up, which joins two circuits or splits one. Green dots mark the hands that can take it, and a swap that would be refused is red. While you hold it, the wheel or ↑ and ↓ change its height, and Escape puts it back.
- **Choose a figure,** or press **Invent.** For one of your own, choose **Solo** and turn on **Mirror,** which repeats each drag six times round the field.
- **Scroll or pinch** to zoom, and drag the grass to look around. There's also Undo, Redo and Pause, and `?` lists the keys.

## The rules

These are proved of every pattern that the program can hold. A pattern starts as a cascade, and [pattern.stet](site/src/pattern.stet) lets other code change it only by a swap.

- No hand ever catches two clubs on one beat.
- No hand throws a club that it doesn't have, and no club comes to a hand that isn't about to throw it.
- There are 990 clubs on every beat. The list that they're drawn from has each of them once.
- A swap exchanges the landings of two throws, both the hands and the beats, and changes no other throw.
- A swap is refused if either club would land before it was thrown, or on the same beat. It's also refused if the new landing misses the catcher's turn, or if a throw would trade with itself. Every other swap is made, and a refused one changes nothing.
- The circuits that are found are closed, follow the throws, and have each hand exactly once ([circuits.stet](site/src/circuits.stet)).

The proofs are about calls that return, and don't say that one will. These are only tested:

- A drag asks for the right swap, Mirror makes all six swaps or none, and Undo brings the pattern back.
- The field reaches any figure from any pattern, and every named or invented figure can be juggled.
- The picture shows the trails, clubs, jugglers, guides and scenery where they belong, and the hands of a circuit share a color. The counts and captions match the pattern.

The pictures were checked on a software GPU only, so the frame rate on a real one hasn't been measured.

## What was decided where the brief is silent

- A juggler's hands take turns, and the pattern repeats every two beats. So each hand has one throw, and one throw is due in it.
- A throw takes at least one beat. Its count includes the moment that the catcher carries the club.
- A dragged throw keeps about its height, and goes higher if it has far to go. If the other club can't spare the time, it's flattened, but never to more than five paces a beat unless you lower it yourself.
- A swap changes the whole pattern at once. Clubs that are in the air swing over to their new paths.
- Two circuits can come out in similar colors. Pointing at one tells them apart.
- The tour stops as soon as you change the pattern or choose a figure. Nothing is kept after a reload.

## The code

It's all in site/src.

| Part | Files |
|-|-|
| The rules | pattern, circuits |
| Figures | field, route, motifs, figures and invention design them, loom makes them jugglable, and lesson teaches them |
| Play | world, tour, drag, kaleidoscope, picking, lens |
| Drawing | scene draws meadow, sky, jugglers, trails, clubs and guides, and film develops the lights. They share stage, arc, glow, palette and shapes |
| The page | app, show, pointer, tools, controls, captions, help |

The page uses Stet's look, icons, dialog, toasts, tooltips and shortcuts, with extra/gestures and extra/undo. It leaves extra/zoomable, which enlarges markup and takes every drag as a pan. Here the canvas is redrawn at each zoom, and a drag may be a throw.
