@import "stet/look";
@palette { color: #ffb23e; gray: cool }

:root {
  --font-size: 14px;
  --font-heading: "Iowan Old Style", Palatino, Georgia, serif;
  --gold: #ffcf7a;
  --mist: #c3bede;
  --glass: rgb(12 11 28 / 0.85);
  --edge: rgb(255 255 255 / 0.13);
  --shade: 0.35rem;
}

html, body { height: 100%; margin: 0; overflow: hidden; background: #0c0b1c; }
canvas { position: fixed; inset: 0; width: 100%; height: 100%; touch-action: none; }
canvas:not(.watch) { cursor: crosshair; }
canvas:focus-visible { outline: 2px solid var(--gold); outline-offset: -2px; }
main:not(:has(canvas:focus-visible)) .for-keys { visibility: hidden; }

/* Words float over the scene, and let the pointer through to it. */
h1, .announcement, .controls, .no-gpu {
  position: fixed;
  color: var(--mist);
  text-shadow: 0 1px 6px #0c0b1c;
  pointer-events: none;
  user-select: none;
}

h1, h2, p, progress { margin: 0; }
h1 { top: 1.25rem; left: 1.5rem; max-width: 40vw; font: italic 1.15rem/1.3 var(--font-heading); }
.no-gpu { inset: 45% 0 auto; text-align: center; }

.announcement {
  top: 1rem;
  right: 1.5rem;
  display: grid;
  gap: 0.4rem;
  justify-items: end;
  font-variant-numeric: tabular-nums;
}

.announcement h2 { color: #fff2dc; font: 1.8rem/1.2 var(--font-heading); }
.announcement progress { width: 11rem; height: 3px; }
.announcement.now h2 { color: var(--gold); text-shadow: 0 0 18px #ff9a30; }
.unreachable { color: #ff8fbd; }

/* The city is fitted above this box, which has room for any tool's tray and its hint's shadow. */
.controls { inset: auto 0.5rem 0.6rem; padding-top: var(--shade); text-align: center; }
.controls, .tray { display: grid; gap: 0.4rem; justify-items: center; }
.tray { grid-area: 1 / 1; align-self: end; align-items: end; }
.tray.put-away { visibility: hidden; }

/* Words that may lie over something bright bring their own darkness. */
.zoomed h1 { opacity: 0; }

.zoomed .announcement, .hint {
  border-radius: 2px;
  background: var(--glass);
  box-shadow: 0 0 0 var(--shade) var(--glass);
}

.toolbar {
  display: flex;
  flex-wrap: wrap;
  gap: 0.2rem 1rem;
  justify-content: center;
  padding: 0.3rem;
  border: 1px solid var(--edge);
  border-radius: 0.8rem;
  background: var(--glass);
  text-shadow: none;
  pointer-events: auto;
}

.toolbar > [role="group"] { display: flex; gap: 2px; }
.toolbar button.ghost { padding-inline: 0.6rem; }

.toolbar button.ghost[aria-pressed="true"] {
  color: var(--gold);
  background: rgb(255 190 90 / 0.16);
}

.toolbar input[type="range"] { width: 5rem; }

.swatch {
  width: 1.6rem;
  height: 1.6rem;
  min-height: 0;
  margin: auto 1px;
  border: 1px solid var(--edge);
  border-radius: 50%;
}

.swatch[aria-pressed="true"] { box-shadow: 0 0 0 2px #0c0b1c, 0 0 0 4px white; }

.sample {
  display: inline-block;
  width: 0.9em;
  height: 0.9em;
  margin-inline-start: 0.4em;
  border: 1px solid #888;
  border-radius: 50%;
  vertical-align: -0.1em;
}

.loading-sheet { font-variant-numeric: tabular-nums; }
.loading-sheet h3 { margin: 0; font: 1.25rem/1.3 var(--font-heading); }
.loading-sheet ul { margin: 0; padding: 0; list-style: none; }
.loading-sheet .figures { display: flex; flex-wrap: wrap; gap: 0.2rem 1.2rem; }
.loading-sheet .summary h3 { font-size: 1.6rem; }
.loading-sheet .summary { padding-block: 1rem; }
.door header { margin-bottom: 0.5rem; align-items: baseline; }
.door li { break-inside: avoid; }

/* The sheet's controls stay put, while its summary and doors scroll. */
@media screen {
  .loading-sheet {
    display: flex;
    flex-direction: column;
    gap: 0.75rem;
    width: min(52rem, 100vw - 1rem);
    max-width: none;
    height: min(60rem, 100dvh - 1rem);
    max-height: none;
    overflow: hidden;
  }

  .loading-sheet > * { margin: 0; }
  .loading-sheet :is(.caption, .reminder, .page-number), .page + .page header { display: none; }
  .door { padding-block: 1rem; columns: 13rem; }
  .door header { column-span: all; }
  .door ul { line-height: 1.7; }
  .loading-sheet .actions [role="combobox"] { flex: 1 1 6rem; width: 6rem; max-width: 14rem; }
  .loading-sheet .scroller { flex: 1; min-height: 0; overflow-y: auto; }
  .loading-sheet .scroller, .door { border-top: 1px solid var(--edge); }
  .loading-sheet h3 { color: var(--gold); }
  .door:focus h3 { text-decoration: underline; text-underline-offset: 0.2em; }
}

/* An open sheet is printed in place of the city, and each door has pages to hand out. */
@media print {
  html:has(.loading-sheet), body:has(.loading-sheet) {
    height: auto;
    overflow: visible;
    background: white;
    color-scheme: light;
  }

  .loading-sheet, .loading-sheet * { color: black; outline: none; }
  .loading-sheet { background: white; animation: none; transition: none; }
  div:has(> .loading-sheet) > :not(.loading-sheet) { display: none; }
  .loading-sheet > :not(.scroller) { display: none; }
  .reminder { margin-bottom: 0.5rem; font-weight: bold; }
  .page-number { margin-inline-start: auto; font-weight: bold; }
  .sample { print-color-adjust: exact; }

  /* These sizes are fixed, since printed_pages.stet counts on them to fit its lines. */
  .page { break-before: page; padding-top: 1rem; font-size: 14px; }
  .page ul { columns: 3; line-height: 1.4; white-space: nowrap; }
}

/*
 * Every screen gets one of four layouts. No query below undoes another, so their order doesn't
 * matter.
 *
 *   Roomy     1280 by 800   A computer or a tablet. It has just the rules above.
 *   Narrow     390 by 800   Most phones, upright. The words at the top are smaller.
 *   Tight      320 by 568   A small phone, upright. Everything makes way for the city.
 *   Sideways   844 by 390   A phone on its side. It's Tight, and trades height for width.
 */

/*
 * Narrow. Any upright phone is well under 640 pixels wide. The other two limits are where Tight
 * begins.
 */
@media (359px < width <= 640px) and (height > 600px) {
  h1 { left: 1rem; font-size: 0.95rem; }
  .announcement { right: 1rem; }
  .announcement h2 { font-size: 1.3rem; }
}

/*
 * Tight and Sideways, for screens on which full-size controls would leave the city too little room:
 * - one that's narrower than the 360 pixels of a common phone,
 * - one that's up to 480 high, as any phone is on its side, or
 * - one that's up to 600 high, unless it has a mouse and is 1024 wide. Then the toolbar is one slim
 *   row already.
 */
@media (width <= 359px), (height <= 480px),
    (height <= 600px) and ((width <= 1023px) or (pointer: coarse)) {
  :root { --shade: 0.125rem; }
  h1 { top: 0.25rem; left: 0.5rem; font-size: 0.8rem; }
  .hint, .announcement { font-size: 0.75rem; line-height: 1.15; }
  .announcement { top: 0.25rem; right: 0.5rem; gap: 0.125rem; }
  .announcement h2 { font-size: 1.1rem; }
  .announcement progress { width: 9rem; }
  .controls { bottom: 0.25rem; }
  .controls, .tray { gap: 0.25rem; }
  .controls .wide-only { display: none; }
  .toolbar { padding: 0.1rem; }
  .tray .toolbar { padding: 0.25rem; }
  [role="menuitem"] { min-height: 2.5rem; }
  .swatch { width: 1.5rem; height: 1.5rem; margin-inline: 0; }
}

/*
 * Sideways is any of those that's at least 560 pixels wide, which leaves room for a hint beside the
 * paintbox's 380. The Picture menu is too long for such a screen, so it takes two columns.
 */
@media (width >= 560px) and (height <= 480px),
    (width >= 560px) and (height <= 600px) and ((width <= 1023px) or (pointer: coarse)) {
  .tray:has(.toolbar) { grid-template-columns: auto max-content; align-items: center; }
  .picture-menu [role="menu"] { grid: repeat(6, auto) / auto-flow auto; }
}

/*
 * Three parts of the controls give way at sizes of their own, whatever the layout. Stet's look also
 * hides the buttons' labels, which are `wide-only`, on a screen up to 768 pixels wide.
 */

/* This label makes the toolbar about 950 pixels wide, so it goes before the others do. */
@media (width <= 1023px) { .sheet-label { display: none; } }

/* On a phone, held either way, the toolbar's groups close up to fit in fewer rows. */
@media (width <= 640px), (height <= 480px) { .toolbar { column-gap: 0.5rem; } }

/*
 * The hint for the keys takes the place of Paint's, where both would crowd the city. That's on a
 * screen up to 720 pixels high, or on an upright phone, whose larger buttons take more rows.
 */
@media (height <= 720px), (width <= 640px) and (pointer: coarse) {
  .tray:has(.toolbar) .hint { grid-area: 1 / 1; }
  main:has(canvas:focus-visible) .tray:has(.toolbar) .hint:not(.for-keys) { visibility: hidden; }
}
