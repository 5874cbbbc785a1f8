@import "stet/look";

@palette { color: #e0a458; gray: warm }

:root { --font-heading: "Iowan Old Style", Palatino, Georgia, serif; --font-size: 14px; }

html, body { height: 100%; margin: 0; overflow: hidden; background: #10150c; }

canvas { position: fixed; inset: 0; width: 100%; height: 100%; touch-action: none; cursor: crosshair; }

/* The sight and the hint about keys only show while the keyboard is on the sheet. */
canvas:focus-visible { outline-offset: -3px; }
main:not(:has(canvas:focus-visible)) :is(.sight, .keys) { display: none; }

.sight {
  position: fixed;
  width: 20px;
  height: 20px;
  translate: -50% -50%;
  border: 2px solid white;
  border-radius: 50%;
  box-shadow: 0 0 0 2px black, inset 0 0 0 1px black;
  pointer-events: none;
}

.heading {
  position: fixed;
  inset: 0 0 auto;
  display: flex;
  justify-content: space-between;
  align-items: start;
  gap: 0.25rem 2rem;
  padding: 0.5rem 1.25rem 1.25rem;
  color: #f8ecd4;
  background: linear-gradient(#0b1008d9, #0b1008a6 68%, transparent);
  text-shadow: 0 1px 3px black;
  pointer-events: none;
}

.inked .heading { color: #171a26; background: none; text-shadow: 0 0 4px #f6eeda, 0 0 8px #f6eeda; }

.heading h1 { margin: 0; font-size: 1.6rem; font-weight: 500; line-height: 1.15; }
.hint { margin: 0; opacity: 0.9; color: inherit; }

.census { display: flex; gap: 1.5rem; margin: 0; white-space: nowrap; }
.census div { display: flex; flex-direction: column-reverse; align-items: center; min-width: 2.5rem; }
.census dt { font-size: 0.75rem; opacity: 0.9; color: inherit; }
.census dd { margin: 0; font: 1.4rem/1.3 var(--font-heading); font-variant-numeric: lining-nums tabular-nums; }

.toolbar {
  position: fixed;
  inset: auto 0.5rem 0.5rem;
  display: flex;
  flex-wrap: wrap;
  justify-content: center;
  align-items: center;
  gap: 0.35rem 0.6rem;
  width: fit-content;
  margin: 0 auto;
  padding: 0.35rem;
  border: 1px solid #f8ecd422;
  border-radius: 0.8rem;
  background: #17120cee;
  box-shadow: 0 4px 18px #000a;
}

.toolbar .segmented [aria-pressed=true] { color: #241505; background: #ecc585; }

.field-note {
  position: fixed;
  inset: auto auto 6.5rem 0.75rem;
  width: min(17rem, 100vw - 1.5rem);
  padding: 0.7rem 0.9rem;
  border-radius: 0.3rem;
  color: #2b1a0c;
  background: #f6eeda;
  box-shadow: 0 4px 18px #000a;
  pointer-events: none;
}

.field-note h2 { margin: 0; font: 600 1.2rem var(--font-heading); }
.field-note p { margin: 0.25rem 0 0; }
.field-note progress { width: 100%; margin-top: 0.5rem; }
.figures { font-weight: 600; font-variant-numeric: tabular-nums; }

.zoom { position: fixed; inset: auto 0 6rem auto; }

.ink { min-width: 5.5rem; }

.toasts { --toasts-inset: auto 1rem 6.5rem auto; }

.no-gpu { position: fixed; inset: 45% 1rem auto; text-align: center; }

@media (min-width: 1100px) {
  .zoom { bottom: 0.35rem; }
}

@media (max-width: 760px) {
  .heading { flex-direction: column; align-items: stretch; padding-inline: 0.75rem; }
  .heading h1 { font-size: 1.25rem; }
  .hint { font-size: 0.75rem; }
  .census { justify-content: space-between; gap: 0; }
  .census dd { font-size: 1rem; line-height: 1; }

  /* The toolbar takes two rows, and fingers do the zooming. */
  .toolbar { column-gap: 0.35rem; }
  .toolbar [aria-label=Pace], .wild, .ink { order: 1; }
  .toolbar .tool { padding-inline: 0.5rem; }
  .tool svg, .zoom { display: none; }
}
