/* On every frame, measure_buttons in src/controls.stet finds .lengths, .pairs and .toolbar by name,
   to keep the jugglers clear of them. It panics if one is renamed.

   src/page_tests/layout.tests tries the sizes in this file, in windows of many shapes. */
@import "stet/look";
@palette { color: #e9a84c; gray: cool }

:root { color-scheme: dark; --font-size: 14px; }
html, body { margin: 0; height: 100%; overflow: hidden; background: #03050b; }
canvas { position: fixed; inset: 0; width: 100%; height: 100%; touch-action: none; }
canvas.on-trail { cursor: grab; }
canvas.dragging { cursor: crosshair; }

main > header, main > footer {
  position: fixed;
  pointer-events: none;
  user-select: none;
  text-shadow: 0 0 6px #000, 0 1px 2px #000;
}

main > header { inset: 1rem 0.5rem auto 1.4rem; display: grid; grid-template: auto 1fr 1fr / max-content 1fr; row-gap: 0.3rem; }
hgroup { grid-area: 1 / 1 / auto / -1; }
.lengths { grid-area: 2 / 1; }
.pairs { grid-area: 3 / 1; }
.part { grid-area: 4 / 1 / auto / -1; place-self: start; }
:where(.pairs:empty) + .part { grid-row: 3; }
h1 { font: italic 400 1.6rem/1.2 Georgia, "Times New Roman", serif; color: #f6ead6; }
hgroup p { margin: 0; color: #b9bdd6; font-variant-numeric: tabular-nums; }

.meter, .part { display: grid; grid-template-columns: 3.1rem auto; align-items: center; justify-items: start; color: #b9bdd6; }
.meter .segmented { flex-wrap: nowrap; pointer-events: auto; touch-action: none; text-shadow: none; }
.meter button { width: 2.75rem; padding-inline: 0; white-space: nowrap; }
.part { align-items: baseline; max-width: calc(100vw - 24rem); }
.part p { margin: 0; font-size: 1rem; word-spacing: 0.05em; color: #f6ead6; }
.part mark { padding: 0 0.15em; border-radius: 0.2em; background: #ffd596; color: #10162a; text-shadow: none; }

main > footer { inset: auto 0.75rem 0.75rem; display: grid; grid-template-columns: minmax(0, 1fr); gap: 0.5rem; justify-items: center; }
.prompt { display: flex; align-items: end; gap: 0.5rem; width: 100%; }
.heights { display: grid; gap: 0.3rem; pointer-events: auto; touch-action: none; text-shadow: none; }
.heights button { min-height: 46px; touch-action: none; }
.caption { flex: 1; margin: 0; text-align: center; text-wrap: balance; font-size: 1.02rem; color: #e8e4f0; }
.toolbar { display: flex; flex-wrap: wrap; gap: 0.4rem 0.75rem; justify-content: center; max-width: 100%; text-shadow: none; }
.toolbar > * { pointer-events: auto; }
.segmented { display: flex; max-width: 100%; height: auto; flex-wrap: wrap; justify-content: center; background: #0c111fcc; }
.segmented button[aria-pressed=true] { color: #ffd596; }

dialog { background: #10162a; width: 38rem; max-width: calc(100vw - 2rem); }
dialog h2 { outline: none; }
dialog p { color: inherit; }
.shortcuts { columns: 2; }
.no-gpu { position: fixed; inset: 45% 1rem auto; text-align: center; }

/* There are three layouts. Where a window fits two of them, the later one's rules win.

   1. The usual one has the lengths, the pairs and the part down the left, and toasts at the top
      right. A toast is 21rem wide, so the part's max-width above leaves it 24rem. */
.toasts { --toasts-inset: 1rem 1rem auto auto; }

/* 2. A narrow window has the toasts below the part, if it's high enough. The lengths end at 347px,
      so a toast would reach them in a window of 700px, and 760px leaves a gap. */
@media (max-width: 760px) and (min-height: 500px) {
  .part { max-width: none; }

  /* With a touch screen's larger buttons, a part of two lines ends at 218px. A toast begins 8px
     below this inset, at 220px, and others pile up downward. */
  .toasts { --toasts-inset: 13.25rem 1rem auto auto; }

  /* With a touch screen's larger text, a long toast would reach Higher and Lower. */
  .toast { font-size: 0.875rem; }
}

/* 3. A small, wide window has no sky to spare, so the lengths and the pairs go in the corners beside
      the field, with the toasts between them. The two limits are round numbers on either side of
      1280 by 800, whose view shouldn't have to move for the buttons. With a mouse it needn't, but a
      touch screen's larger buttons only clear the jugglers there if they're in the corners. */
@media (max-width: 1150px) and (min-aspect-ratio: 5 / 4), (pointer: coarse) and (max-width: 1400px) and (min-aspect-ratio: 5 / 4) {
  main { --columns: 3; --corner: calc(var(--columns) * 2.8rem + 0.35rem); }
  main > header { right: 1.4rem; grid-template: auto auto / var(--corner) 1fr var(--corner); }
  .meter { grid-template-columns: auto; align-content: start; }
  .meter .segmented { display: grid; grid-template-columns: repeat(var(--columns), auto); }
  .pairs { grid-area: 2 / 3; justify-content: end; }

  /* The part leaves 17rem for the heading, and the toasts leave it room for two lines. */
  .part { grid-area: auto; position: absolute; top: 0; right: 0; max-width: calc(100% - 17rem); grid-template-columns: 2.4rem auto; }
  .toasts { --toasts-inset: 3.75rem calc(var(--corner) + 2rem) auto auto; }

  /* Corners of three columns and a toast need 670px in all, so from a little above that the
     corners have two. That makes them taller, so the heading shrinks, and Higher and Lower go side
     by side. */
  @media (max-width: 720px) {
    main { --columns: 2; }
    main > header { top: 0.4rem; }
    h1 { font-size: 1.25rem; }
    .meter > span { line-height: 1.1; }
    .heights { grid-auto-flow: column; }
  }
}

/* This moves nothing, and covers every window of layouts 2 and 3. A toast may lie over the field
   there, so it lets the pointer through. A pile doesn't, since that may hide buttons. */
@media (max-width: 1150px), (pointer: coarse) {
  .toasts, .toasts:not(:has(.toast ~ .toast)) .toast { pointer-events: none; }
  .toast, .toast button { pointer-events: auto; }
}
