# Reviews

## 2027-01-09, after spreads were added

I tried the built page in Chromium, with a software GPU, by mouse, keys and an emulated touch screen:

- Two to four clicks, a drag straight after them, keys during a drag, a double click during a lesson, a lost GPU, and kept text that's cut short.
- 889 random drags, spreads, figures, lengths, Undos and Redos, 55 of them spreads that were made. After each, a separate program checked what was kept: that it can be juggled, has 990 clubs and has the heading's circuits, and that a spread gave one whole ring the part that was showing. All were right.
- A throw of 603 beats at length 12. Picking it up with Mirror on takes under 2 s.

Below the page, I tried 20,000 inventions, and spreading each part in one sector of every figure. Nothing panicked, and I found no way to break a proved rule. The bugs are all in the page.

### Bugs

1. **G picks up another juggler's throw once the mouse has rested for five seconds.**
   - Input: at 1280 by 800, on Solo at length 4, drag 210's throw to 209 at 3 beats. Point at that pass, and leave the mouse still for 7 s. The part still reads "3p 3 3 3", with "3p" marked. Press G, ↑ and G.
   - Right answer: 210's pass is raised, giving "5p 3 3 3", as it is after a rest of 1 s. README.md says "G picks up the throw that's marked", and that a part stays while a mouse rests on its throw.
   - What it did: G picked up hand 0's throw, in the innermost ring. That juggler got "5 3 1 3", which was kept, and 210's pass didn't change.

2. **While the page says "This page needs WebGPU", clicks and keys overwrite the kept pattern.**
   - Input: make the same pass, so that 329 circuits are kept. Lose the GPU, as a browser may after a sleep (`tab.lose_gpu(missing_for: 60s)`), or open the page while there's none. Double-click the blank page where the pass was, or press N.
   - Right answer: what's kept stays as it is, since there's no trail to click and no way to see a change. S already does nothing there.
   - What it did: the double click said "60 jugglers now have that part", and kept a pattern of 271 circuits. N replaced the kept pattern with an invention, with no notice and no change to the heading. No Undo button is shown, and a reload leaves nothing to undo, so the viewer's pattern is lost.

3. **On a phone held sideways, the figures' buttons cover the front jugglers.**
   - Input: a window of 740 by 360, with `tab.add_touch_screen()` before the visit. On Solo at length 12, with a pass from 210 to 209, double-tap that pass near 210's hand.
   - Right answer: the part is spread. README.md says that on a phone the controls are clear of the jugglers.
   - What it did: the taps chose Pinwheel, which replaced the pattern. The buttons begin at y = 254, and lie over hands 204 to 217 in the opening view.

4. **On a touch screen, a notice covers the part.**
   - Input: the ticket's case 8, at 360 by 740, with `tab.add_touch_screen()` before the visit.
   - Right answer: the part can be read. README.md says "On a phone, notices appear below the part".
   - What it did: the part runs from y = 172 to 195 and the notice from 184 to 229, so the lower half of every digit is hidden. At 740 by 360, a notice hides about two thirds of the part's height.

### For the owner to decide

- **Should a reload keep the colors of the viewer's own pattern?** Make one swap on Fountain, and reload. The throws come back, but every circuit has another color: the front turns from pink to blue, and the middle from turquoise to orange. Each figure turns the whole color wheel, and that turn is only restored for a pattern that still has a figure's name.
- **Should Undo bring back a figure's colors?** Choose Crown, then Fountain, and Undo. Crown is named, but the wheel stays turned as it was for Fountain. README.md says that Undo leaves the wheel alone, but also that a chosen figure always has its own colors.
- **Is a third of a second long enough for a double click?** Two clicks 400 ms apart spread nothing, and no notice says why. Desktops commonly allow 500 ms, and people who need longer can set that, but the page ignores the setting. S still works for them.
- **Should letting go of the mouse drop a throw that the keys are holding?** Hold one over another hand with G and Shift+→. Press the mouse on Mirror, think better of it, slide off onto the field and let go. The swap is made.

## 2027-01-09, a second look

The code is the same, so the bugs above still stand. I tried the built page in Chromium again, with a software GPU and emulated touch, where that review hadn't:

- Zoomed views, 26 window sizes, keys while the help is open, letting go outside the window, Caps Lock, a pen, and a browser that blocks storage.
- 205 Invents at length 12, and then all 200 Undos. With a full history a frame took under 7 ms of the page's time, not counting the GPU's, and its heap stayed under 80 MB.
- 9,226 random steps by mouse, keys and up to three fingers, among pauses, tours and resizes. At a check every 60 steps, nothing had panicked, no throw was stuck in the hand, and what was kept could be juggled with 990 clubs.

I found no way to break a proved rule.

### Bugs

1. **Zoomed in, pointing right at a high trail picks another throw, or none.**
   - Input: at 1280 by 800, pause and choose Crown. Press + 12 times and ↑ 40 times, which zooms fully in and goes to the top. Drag from (851, 456), which is on the middle of hand 442's trail, to another hand. Or point at (553, 411), which is on the middle of 334's.
   - Right answer: 442's throw is moved, and 334's circuit is lit. README.md says that pointing at a trail lights its circuit, and the page says "Drag any trail to another hand."
   - What it did: the drag moved hand 3's throw, whose trail is 18 pixels away, and that was kept. Both parts read "8p 8p". At (553, 411) nothing was lit, and no part was shown. In a like view, 32 of 261 points on the upper parts of Crown's highest trails picked nothing, and at 1920 by 1000 it was 122 of 350. Fountain has such gaps too.

2. **On an upright phone, the controls cover jugglers that can't be dragged clear of them.** The earlier bug 3 is about a phone held sideways.
   - Input: at 360 by 740, with a touch screen, on Solo at length 4, drag 210's throw to 209. Pinch to twice the size, and drag the field up as far as it goes. Tap the pass at 210's hand, at (177, 607).
   - Right answer: the front jugglers come clear of the buttons, and the tap lights the pass. README.md says that on a phone the controls are clear of the jugglers.
   - What it did: the field stopped with hands 206 to 215 under the figures' buttons. The tap chose Crown, which replaced the pattern and what was kept. It did so at each zoom that I tried from 1.6 to 2.6.
   - A short phone needs no zoom. At 375 by 553 and length 12, the buttons at the top cover 63 hands in the opening view, and at 360 by 560 they cover 56.

The earlier bug 4 needs no touch screen or phone either. At 1024 by 640 with a mouse, "60 jugglers now have that part" hides about two thirds of the part's height.

### For the owner to decide

- **Should an upright phone be able to show the whole field?** SPEC.md is about seeing a pattern across all of it. At 360 by 740, 177 of the 660 hands are outside the window, and on Pavilions or Solo a pinch won't zoom out at all. README.md gives that as a decision, but also lists "Zooming out shows every trail and juggler" as tested. Swiping across the field to see a side is no help: on Pavilions, all 21 swipes that I tried picked up a throw.
- **Should a split into three or more have different colors?** On Crown with Mirror on, drag 140's throw to 470. One circuit becomes three, whose hues are all within a hundredth of the wheel. The rule only covers a split into exactly two.
- **Should starting the tour throw away Redo?** Make a swap, Undo it, and turn the tour on and off. Redo is disabled, so the swap can't be brought back, though no throw was changed.
- **How should a pen change a throw's height?** It gets no Higher and Lower buttons, and is told to scroll. So on a tablet with no keys, 531 takes two fingers.
