# Reviews

## 2027-01-09, after spreads were added

I tried the built page in Chromium, with a software GPU, by mouse, keys and an emulated touch screen:

- Two to four clicks, a drag straight after them, keys during a drag, a double click during a lesson, a lost GPU, and kept text that's cut short.
- 889 random drags, spreads, figures, lengths, Undos and Redos, 55 of them spreads that were made. After each, a separate program checked what was kept: that it can be juggled, has 990 clubs and has the heading's circuits, and that a spread gave one whole ring the part that was showing. All were right.
- A throw of 603 beats at length 12. Picking it up with Mirror on takes under 2 s.

Below the page, I tried 20,000 inventions, and spreading each part in one sector of every figure. Nothing panicked, and I found no way to break a proved rule. The bugs are all in the page.

### Bugs

1. **G picks up another juggler's throw once the mouse has rested for five seconds.**
   - Input: at 1280 by 800, on Solo at length 4, drag 210's throw to 209 at 3 beats. Point at that pass, and leave the mouse still for 7 s. The part still reads "3p 3 3 3", with "3p" marked. Press G, ↑ and G.
   - Right answer: 210's pass is raised, giving "5p 3 3 3", as it is after a rest of 1 s. README.md says "G picks up the throw that's marked", and that a part stays while a mouse rests on its throw.
   - What it did: G picked up hand 0's throw, in the innermost ring. That juggler got "5 3 1 3", which was kept, and 210's pass didn't change.

2. **While the page says "This page needs WebGPU", clicks and keys overwrite the kept pattern.**
   - Input: make the same pass, so that 329 circuits are kept. Lose the GPU, as a browser may after a sleep (`tab.lose_gpu(missing_for: 60s)`), or open the page while there's none. Double-click the blank page where the pass was, or press N.
   - Right answer: what's kept stays as it is, since there's no trail to click and no way to see a change. S already does nothing there.
   - What it did: the double click said "60 jugglers now have that part", and kept a pattern of 271 circuits. N replaced the kept pattern with an invention, with no notice and no change to the heading. No Undo button is shown, and a reload leaves nothing to undo, so the viewer's pattern is lost.

3. **On a phone held sideways, the figures' buttons cover the front jugglers.**
   - Input: a window of 740 by 360, with `tab.add_touch_screen()` before the visit. On Solo at length 12, with a pass from 210 to 209, double-tap that pass near 210's hand.
   - Right answer: the part is spread. README.md says that on a phone the controls are clear of the jugglers.
   - What it did: the taps chose Pinwheel, which replaced the pattern. The buttons begin at y = 254, and lie over hands 204 to 217 in the opening view.

4. **On a touch screen, a notice covers the part.**
   - Input: the ticket's case 8, at 360 by 740, with `tab.add_touch_screen()` before the visit.
   - Right answer: the part can be read. README.md says "On a phone, notices appear below the part".
   - What it did: the part runs from y = 172 to 195 and the notice from 184 to 229, so the lower half of every digit is hidden. At 740 by 360, a notice hides about two thirds of the part's height.

### For the owner to decide

- **Should a reload keep the colors of the viewer's own pattern?** Make one swap on Fountain, and reload. The throws come back, but every circuit has another color: the front turns from pink to blue, and the middle from turquoise to orange. Each figure turns the whole color wheel, and that turn is only restored for a pattern that still has a figure's name.
- **Should Undo bring back a figure's colors?** Choose Crown, then Fountain, and Undo. Crown is named, but the wheel stays turned as it was for Fountain. README.md says that Undo leaves the wheel alone, but also that a chosen figure always has its own colors.
- **Is a third of a second long enough for a double click?** Two clicks 400 ms apart spread nothing, and no notice says why. Desktops commonly allow 500 ms, and people who need longer can set that, but the page ignores the setting. S still works for them.
- **Should letting go of the mouse drop a throw that the keys are holding?** Hold one over another hand with G and Shift+→. Press the mouse on Mirror, think better of it, slide off onto the field and let go. The swap is made.
