@import "stet/look";

@palette { color: #e0a458; gray: warm }

:root { --font-heading: "Iowan Old Style", Palatino, Georgia, serif; --font-size: 14px; --above-dock: 112px; }

html, body { height: 100%; margin: 0; overflow: hidden; background: #10150c; }

canvas { position: fixed; inset: 0; width: 100%; height: 100%; touch-action: none; cursor: crosshair; }

/* The sight and the hint about keys only show while the keyboard is on the sheet. */
canvas:focus-visible { outline-offset: -3px; }
main:not(:has(canvas:focus-visible)) :is(.sight, .keys) { visibility: hidden; }

.sight {
  position: fixed;
  width: 20px;
  height: 20px;
  translate: -50% -50%;
  border: 2px solid white;
  border-radius: 50%;
  box-shadow: 0 0 0 2px black, inset 0 0 0 1px black;
  pointer-events: none;
}

/* The sheet lies between the heading and the dock. Their heights must depend on the window alone,
   since the sheet moves, and a zoom is undone, when either changes. */
.heading {
  position: fixed;
  inset: 0 0 auto;
  display: flex;
  justify-content: space-between;
  align-items: start;
  gap: 0.25rem 2rem;
  padding: 0.375rem 1.25rem 0;
  color: #f8ecd4;
  background: linear-gradient(#0b1008d9, #0b1008b0);
  text-shadow: 0 1px 3px black;
  pointer-events: none;
}

/* A magnified sheet slides under the heading, so its words always need a ground of their own. The
   line below that keeps the galleries from seeming to run into it. */
.inked .heading { color: #171a26; background: #f6eedaf2; box-shadow: 0 1px; text-shadow: none; }

.heading hgroup { display: grid; grid-template-columns: auto 1fr; gap: 0 1.5rem; align-items: baseline; }
.heading h1 { grid-area: 1 / 1; margin: 0; font-size: 1.6rem; font-weight: 500; line-height: 1.15; }
.hint { grid-area: 2 / 1 / auto / -1; margin: 0; line-height: 1.25; opacity: 0.9; color: inherit; }
.keys { grid-area: 1 / 2; }
.unchosen { visibility: hidden; }

.census { display: flex; flex: none; justify-content: space-between; width: 22rem; margin: 0; white-space: nowrap; }
.census div { display: flex; flex-direction: column-reverse; align-items: center; min-width: 2.5rem; }
.census dt { font-size: 0.75rem; opacity: 0.9; color: inherit; }
.census dd { margin: 0; font: 1.4rem/1.3 var(--font-heading); font-variant-numeric: lining-nums tabular-nums; }

/* The toolbar is in the middle, unless it has to make way for the zoom buttons. The timeline is
   above it, and as wide. */
.dock {
  position: fixed;
  inset: auto 0 0;
  display: grid;
  grid-template-columns: 1fr auto 1fr;
  align-items: center;
  align-content: end;
  row-gap: 2px;
  min-height: 96px;
  padding: 0 0.5rem 0.5rem;
  pointer-events: none;
}

.toolbar, .timeline {
  display: flex;
  align-items: center;
  gap: 0.35rem 0.6rem;
  padding: 0.35rem;
  border: 1px solid #f8ecd422;
  border-radius: 0.8rem;
  background: #17120cee;
  box-shadow: 0 4px 18px #000a;
  pointer-events: auto;
}

.toolbar { grid-area: 2 / 2; }
.timeline { grid-area: 1 / 2; contain: inline-size; column-gap: 0.25rem; padding-block: 0; }

/* The thumb's middle stops half a thumb short of each end, and so do the marks. */
.track { --thumb: 16px; position: relative; flex: 1; min-width: 0; margin-inline: 0.35rem; }
.track input { display: block; width: 100%; height: 2rem; margin: 0; touch-action: none; }
.track input::-webkit-slider-thumb { box-sizing: border-box; width: var(--thumb); }
.track input::-moz-range-thumb { box-sizing: border-box; width: var(--thumb); }
.marks { position: absolute; inset: calc(50% - 11px) calc(var(--thumb) / 2); pointer-events: none; }
.marks span { position: absolute; width: 2px; height: 100%; translate: -50%; background: #35d6c8; }

.clock { flex: none; min-width: 12.5ch; margin: 0; text-align: center; white-space: nowrap; font-variant-numeric: tabular-nums; }

/* If a wide font leaves too little room, the switch's label wraps, within the row's height. */
.toolbar > :not(.wild) { flex: none; }
.toolbar .wild { line-height: 1.1; }
.toolbar .segmented [aria-pressed=true] { color: #241505; background: #ecc585; }

.field-note {
  position: fixed;
  inset: auto auto var(--above-dock) 0.75rem;
  width: min(17rem, 100vw - 1.5rem);
  padding: 0.7rem 0.9rem;
  border-radius: 0.3rem;
  color: #2b1a0c;
  background: #f6eeda;
  box-shadow: 0 4px 18px #000a;
  pointer-events: none;
}

.field-note h2 { margin: 0; font: 600 1.2rem var(--font-heading); }
.field-note p { margin: 0.25rem 0 0; }
.field-note progress { width: 100%; margin-top: 0.5rem; }
.figures { font-weight: 600; font-variant-numeric: tabular-nums; }

.zoom { grid-area: 2 / 3; justify-self: end; padding-left: 0.5rem; }
.zoom > * { position: static; pointer-events: auto; }

.ink { min-width: 5.5rem; }

.toasts { --toasts-inset: auto 1rem var(--above-dock) auto; }

.no-gpu { position: fixed; inset: 45% 1rem auto; text-align: center; }

/* Buttons are taller on a touch screen. */
@media (pointer: coarse) {
  .dock { padding-bottom: 0.25rem; }
  .toolbar { padding-block: 3px; }
  .track input { height: 44px; }
}

@media (max-width: 960px), (pointer: coarse) and (max-width: 1120px) {
  .heading { column-gap: 1rem; padding-inline: 0.75rem; }
  .heading h1 { font-size: 1.25rem; }
  .hint { font-size: 0.75rem; }
  .census { width: 19rem; }
  .census dd { font-size: 1rem; line-height: 1; }

  /* The hint about keys takes the title's place. */
  .keys { grid-area: 1 / 1 / auto / -1; align-self: center; }
  main:has(canvas:focus-visible) h1 { opacity: 0; }

  .toolbar { column-gap: 0.25rem; }
  .toolbar :is(button, .wild) { font-size: 0.875rem; }
  .toolbar .tool { padding-inline: 0.5rem; }
  .tool svg { display: none; }
}

/* The toolbar is squeezed to keep to one row, since these windows may be very low. */
@media (640px <= width <= 840px) {
  .toolbar button.icon { width: 2rem; min-width: 0; }
  .ink { min-width: 3.75rem; padding-inline: 0; }
  .ink svg { display: none; }
}

/* Fingers do the zooming. */
@media (max-width: 760px) {
  .zoom { display: none; }
}

/* The census goes under the hint, and the toolbar takes two rows. */
@media (width < 640px) {
  :root { --above-dock: 162px; }
  .heading { flex-direction: column; align-items: stretch; }
  .census { width: auto; }

  .toolbar { display: grid; grid-template-columns: auto auto 1fr auto auto; }
  .toolbar [aria-label=Tool] { grid-column: span 3; }
  .toolbar [aria-label=Pace], .wild, .ink { order: 1; }
  .toolbar button.icon { min-width: 0; max-width: 10vw; }
  .ink { grid-column: span 3; }

  /* The clock goes over the slider, to leave that more room. */
  .timeline { display: grid; grid-template-columns: auto auto 1fr auto; gap: 0; }
  .timeline button.icon { grid-row: 1 / 3; min-width: 0; max-width: 10vw; }
  .clock { grid-area: 1 / 3; padding-top: 2px; font-size: 0.75rem; line-height: 12px; }
  .track { grid-area: 2 / 3; }
  .track input { height: 30px; }
  .timeline [aria-label="Copy link"] { grid-column: 4; }
}
