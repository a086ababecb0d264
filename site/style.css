@import "stet/look";

@palette { color: #e8b465; gray: cool }

:root { --font-heading: "Iowan Old Style", "Palatino Linotype", Palatino, Georgia, serif; }

main { --header-height: 4.25rem; --mint: #8ff0b0; }
html, body { margin: 0; height: 100%; overflow: hidden; background: #07060d; }
canvas { position: fixed; inset: 0; width: 100%; height: 100%; touch-action: none; }
canvas:focus { outline: none; }
.no-gpu { position: fixed; top: 45%; left: 50%; translate: -50%; }

canvas.hunting, canvas.drawing { cursor: crosshair; }
canvas.hunting.with-voice { cursor: ew-resize; }
canvas.shattered { cursor: grab; }

/* The words lie over the stage, and only the controls among them take the pointer. */
main > header, .caption, .notes, .legend, .ring-number {
  position: fixed;
  pointer-events: none;
  user-select: none;
}

.toolbar, .caption button, .caption input, .legend button { pointer-events: auto; }

main > header {
  inset: 0 0 auto;
  display: flex;
  flex-wrap: wrap;
  gap: 0.5rem 1rem;
  align-items: center;
  justify-content: space-between;
  padding: 0.9rem 1.4rem;
}

h1 { margin: 0; font-size: 1.5rem; font-style: italic; font-weight: 400; color: #f3dfc0; }

.toolbar { display: flex; gap: 0.15rem; align-items: center; }
.toolbar .segmented { margin-right: 0.4rem; background: #ffffff12; }
button[aria-pressed="true"] { color: #ffd595; }

.caption {
  inset: auto 1rem 15.5%;
  text-align: center;
  text-shadow: 0 0 0.5rem #000, 0 0 0.2rem #000;
}

/* When the camera leans in, the words step down out of the way. */
.caption.low {
  inset: auto 0 4.5%;
  padding: 2.5rem 1rem 0.6rem;
  background: linear-gradient(transparent, #07060de6);
}

.caption h2 {
  margin: 0;
  font-family: var(--font-heading);
  font-size: clamp(0.95rem, 2.8vh, 1.8rem);
  font-weight: 400;
  font-variant-numeric: lining-nums tabular-nums;
  color: #f3dfc0;
}

.caption p { margin: 0; font-size: clamp(0.8rem, 1.8vh, 1.1rem); color: #b4bbd4; }

.next-steps {
  position: absolute;
  inset: calc(100% + 1.5vh) 0 auto;
  display: flex;
  gap: 0.75rem;
  align-items: center;
  justify-content: center;
  white-space: nowrap;
  text-shadow: none;
}

.next-steps input { flex: 0 1 18rem; min-width: 0; }
.next-steps .count { min-width: 8em; font-variant-numeric: tabular-nums; color: #b4bbd4; }

.notes { inset: auto 0 11.2%; margin: 0; padding: 0; list-style: none; }

.notes li {
  position: absolute;
  bottom: 0;
  left: clamp(1.4em, var(--along), 100% - 1.4em);
  translate: -50%;
  font-size: 0.75rem;
  color: #b4bbd4;
}

.notes .breaks-it { bottom: 1.8vh; font-weight: 600; color: #ffd595; }

.legend {
  top: var(--header-height);
  left: 1.4rem;
  right: 0.5rem;
  display: grid;
  gap: 0.25rem;
  justify-items: start;
  font-size: 0.75rem;
  color: #b4bbd4;
}

.legend p { display: flex; gap: 0.4rem; align-items: center; margin: 0; }
.legend .compared { font-size: 0.8125rem; color: var(--mint); }
.key b { font-weight: 600; color: #f3dfc0; }
.key svg { width: 6rem; height: 0.5rem; border-radius: 0.25rem; outline: 1px solid #ffffff24; }
.compared::before { content: ""; padding: 0.3rem; border: 1.5px solid; border-radius: 50%; }

.ring-number {
  translate: -50% -50%;
  font-size: clamp(0.7rem, 3vmin, 1rem);
  font-weight: 600;
  line-height: 1.15;
  padding-inline: 0.3em;
  color: var(--mint);
  background: #07060dcc;
  border-radius: 1em;
}

/* In a wide window the notebook is beside the widest glass, which reaches 39vh from the middle, and
   above the caption and the chart. */
.notebook {
  position: fixed;
  z-index: 1;
  top: var(--header-height);
  right: 0.5rem;
  display: flex;
  flex-direction: column;
  width: clamp(12rem, 50vw - 39vh - 0.5rem, 22rem);
  max-height: calc(76% - var(--header-height));
  container-type: inline-size;
  font-size: 0.8125rem;
  background: #12111c;
  border: 1px solid #ffffff24;
  border-radius: 0.6rem;
}

.notebook > header {
  display: flex;
  gap: 0.25rem;
  align-items: center;
  padding: 0.4rem 0.4rem 0.4rem 0.75rem;
  border-bottom: 1px solid #ffffff24;
}

.notebook h2 { flex: 1; margin: 0; font-size: 1.15rem; font-weight: 400; color: #f3dfc0; }
#trials { overflow-y: auto; scroll-padding: 0.5rem; outline-offset: -2px; }
#trials > p { margin: 0.75rem; }
#trials ol { margin: 0; padding: 0; list-style: none; }

#trials li {
  display: grid;
  grid-template-columns: 5rem minmax(0, 1fr);
  gap: 0.15rem 0.6rem;
  margin: 0;
  padding: 0.6rem 0.75rem;
}

#trials li + li { border-top: 1px solid #ffffff18; }
#trials h3 { margin: 0; font: 600 0.875rem var(--font-sans); color: #f3dfc0; }
#trials li > p { margin: 0; color: #b4bbd4; }
#trials dl { display: grid; grid-template-columns: auto 1fr; gap: 0 0.5rem; margin: 0; }
#trials dt, #trials dd { margin: 0; font: inherit; font-variant-numeric: tabular-nums; }
#trials dt { color: #b4bbd4; }

#trials footer { grid-column: 1 / -1; display: flex; flex-wrap: wrap; gap: 0.3rem; margin-top: 0.3rem; }
#trials [aria-pressed="true"] { color: var(--mint); box-shadow: inset 0 0 0 1px; }

#trials li > svg { grid-area: 1 / 1 / span 3; width: 100%; height: 6.5rem; }
#trials li > svg * { fill: none; stroke-linecap: round; }
#trials li > svg .solid { fill: #4b7898; }
#trials li > svg .rod { stroke: #4b7898; }
#trials li > svg .scratches { stroke: #fff; stroke-width: 1.5; }
#trials li > svg .putty { fill: #e08a4c; }
#trials li > svg .crack { stroke: #ff5d55; stroke-width: 1.8; }

@container (width < 18.5rem) {
  #trials li { grid-template-columns: 3.5rem minmax(0, 1fr); padding-inline: 0.5rem; }
  #trials li > svg { grid-row-end: span 2; height: 4rem; }
  #trials dl { grid-column: 1 / -1; }
}

.toasts { --toasts-inset: auto 0.5rem 16% auto; }

dialog p { color: inherit; }

/* A drawing's name may be one long word. */
[role="menuitem"], #trials h3, .compared span { white-space: normal; overflow-wrap: anywhere; }

/* There's no room beside the glass, so the notebook lies over it. */
@media (orientation: portrait) {
  .notebook { width: min(22rem, 100% - 1rem); }
}

@media (max-width: 1150px) {
  .toolbar button > span { display: none; }
}

/* The toolbar has gone below the title. */
@media (max-width: 720px) {
  main { --header-height: 6.5rem; }
}

@media (max-width: 640px) {
  main > header { justify-content: center; padding-inline: 0.25rem; }
  :is(.toolbar, .segmented) > button { width: min(2.75rem, 9.8vw); min-width: 0; padding-inline: 0; }
  .notebook { width: calc(100% - 1rem); }
  .caption p { min-height: 3em; }
  .notes li { font-size: 0.55rem; }
}
