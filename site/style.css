@import "stet/look";
@palette { color: #e9a84c; gray: cool }

:root { color-scheme: dark; --font-size: 14px; }
html, body { margin: 0; height: 100%; overflow: hidden; background: #03050b; }
canvas { position: fixed; inset: 0; width: 100%; height: 100%; touch-action: none; }
canvas.on-trail { cursor: grab; }
canvas.dragging { cursor: crosshair; }

main > header, main > footer {
  position: fixed;
  pointer-events: none;
  user-select: none;
  text-shadow: 0 0 6px #000, 0 1px 2px #000;
}

main > header { inset: 1rem 0.5rem auto 1.4rem; display: grid; grid-template: auto 1fr 1fr / max-content 1fr; row-gap: 0.3rem; }
hgroup { grid-area: 1 / 1 / auto / -1; }
.lengths { grid-area: 2 / 1; }
.pairs { grid-area: 3 / 1; }
.part { grid-area: 4 / 1 / auto / -1; place-self: start; }
:where(.pairs:empty) + .part { grid-row: 3; }
h1 { font: italic 400 1.6rem/1.2 Georgia, "Times New Roman", serif; color: #f6ead6; }
hgroup p { margin: 0; color: #b9bdd6; font-variant-numeric: tabular-nums; }

.meter, .part { display: grid; grid-template-columns: 3.1rem auto; align-items: center; justify-items: start; color: #b9bdd6; }
.meter .segmented { flex-wrap: nowrap; pointer-events: auto; touch-action: none; text-shadow: none; }
.meter button { width: 2.75rem; padding-inline: 0; white-space: nowrap; }
.part { align-items: baseline; max-width: calc(100vw - 24rem); }
.part p { margin: 0; font-size: 1rem; word-spacing: 0.05em; color: #f6ead6; }
.part mark { padding: 0 0.15em; border-radius: 0.2em; background: #ffd596; color: #10162a; text-shadow: none; }

main > footer { inset: auto 0.75rem 0.75rem; display: grid; grid-template-columns: minmax(0, 1fr); gap: 0.5rem; justify-items: center; }
.prompt { display: flex; align-items: end; gap: 0.5rem; width: 100%; }
.heights { display: grid; gap: 0.3rem; pointer-events: auto; touch-action: none; text-shadow: none; }
.heights button { min-height: 46px; touch-action: none; }
.caption { flex: 1; margin: 0; text-align: center; text-wrap: balance; font-size: 1.02rem; color: #e8e4f0; }
.toolbar { display: flex; flex-wrap: wrap; gap: 0.4rem 0.75rem; justify-content: center; max-width: 100%; text-shadow: none; }
.toolbar > * { pointer-events: auto; }
.segmented { display: flex; max-width: 100%; height: auto; flex-wrap: wrap; justify-content: center; background: #0c111fcc; }
.segmented button[aria-pressed=true] { color: #ffd596; }

dialog { background: #10162a; width: 38rem; max-width: calc(100vw - 2rem); }
dialog h2 { outline: none; }
dialog p { color: inherit; }
.shortcuts { columns: 2; }
.no-gpu { position: fixed; inset: 45% 1rem auto; text-align: center; }

/* Toasts pile up downward, so they go beside the part, or below where a part of two lines would end. */
.toasts { --toasts-inset: 1rem 1rem auto auto; }

/* With a touch screen's larger text, a long toast would reach Higher and Lower. */
@media (max-width: 760px) and (min-height: 500px) {
  .part { max-width: none; }
  .toasts { --toasts-inset: 13.25rem 1rem auto auto; }
  .toast { font-size: 0.875rem; }
}

/* A small, wide window has no sky to spare, so these go in the corners beside the field. A touch screen's larger buttons need that sooner. */
@media (max-width: 1150px) and (min-aspect-ratio: 5 / 4), (pointer: coarse) and (max-width: 1400px) and (min-aspect-ratio: 5 / 4) {
  main { --columns: 3; --corner: calc(var(--columns) * 2.8rem + 0.35rem); }
  main > header { right: 1.4rem; grid-template: auto auto / var(--corner) 1fr var(--corner); }
  .meter { grid-template-columns: auto; align-content: start; }
  .meter .segmented { display: grid; grid-template-columns: repeat(var(--columns), auto); }
  .pairs { grid-area: 2 / 3; justify-content: end; }
  .part { grid-area: auto; position: absolute; top: 0; right: 0; max-width: calc(100% - 17rem); grid-template-columns: 2.4rem auto; }
  .toasts { --toasts-inset: 3.75rem calc(var(--corner) + 2rem) auto auto; }
}

/* The narrowest of those needs its width for the field and the toasts. Higher and Lower go below the lengths. */
@media (max-width: 720px) and (min-aspect-ratio: 5 / 4) {
  main { --columns: 2; }
  main > header { top: 0.4rem; }
  h1 { font-size: 1.25rem; }
  .meter > span { line-height: 1.1; }
  .heights { grid-auto-flow: column; }
}

/* Here a toast lies over the field, so it lets the pointer through. A pile doesn't, since that may hide buttons. */
@media (max-width: 1150px), (pointer: coarse) {
  .toasts, .toasts:not(:has(.toast ~ .toast)) .toast { pointer-events: none; }
  .toast, .toast button { pointer-events: auto; }
}
