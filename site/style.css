@import "stet/look";
@palette { color: #f0c070; gray: cool }

:root {
  --font-heading: "Iowan Old Style", "Palatino Linotype", Palatino, Georgia, "Liberation Serif", serif;
  --font-size: 14px;
  --cream: #f6ecd8;
  --faded: #a9b1c6;
  --night: #0b101c;
}

html, body { margin: 0; height: 100%; overflow: hidden; background: #0f1a22; }
canvas { position: fixed; inset: 0; width: 100%; height: 100%; touch-action: none; cursor: grab; }
canvas.drawing { cursor: crosshair; }

/* The cross shows that the map has the keyboard, and where Enter will tap. */
canvas:focus-visible { outline: none; }
canvas:focus-visible + .cross {
  --bar: linear-gradient(white, white) center no-repeat;
  position: fixed;
  inset: 0;
  width: 25px;
  height: 25px;
  margin: auto;
  background: var(--bar), var(--bar);
  background-size: 100% 1px, 1px 100%;
  filter: drop-shadow(0 0 1px black) drop-shadow(0 0 2px black);
  pointer-events: none;
}

.panel {
  position: fixed;
  padding: 0.75rem 1rem;
  border: 1px solid #ffffff1c;
  border-radius: 14px;
  background: #0d1322ee;
  box-shadow: 0 8px 30px #0008;
}

.panel .scarce { color: #ffa070; }
.no-gpu { inset: 40% auto auto 50%; translate: -50%; }
.zoom { position: fixed; right: 0.5rem; bottom: 0.5rem; }

/* The masthead */

.masthead {
  position: fixed;
  inset: 0 0 auto;
  display: flex;
  align-items: center;
  gap: 2rem;
  padding: 0.6rem 1.25rem 2rem;
  background: linear-gradient(var(--night), #0b101ce0 55%, transparent);
  pointer-events: none;
  user-select: none;
}

.masthead hgroup { margin-right: auto; }
.masthead h1 { margin: 0; font: italic 1.6rem/1.15 var(--font-heading); color: var(--cream); }
.masthead p, .tally dt { margin: 0; font-size: 0.78rem; color: var(--faded); }
.tally { display: flex; gap: 1.5rem; margin: 0; }
.tally div { display: flex; flex-direction: column-reverse; text-align: right; white-space: nowrap; }
.tally dd, .day { margin: 0; font: 1.2rem/1.2 var(--font-heading); color: var(--cream); }
.tally dd, .day { font-variant-numeric: lining-nums tabular-nums; }
.clock { display: flex; align-items: center; gap: 0.6rem; pointer-events: auto; }
.help { margin-left: -1.4rem; pointer-events: auto; }
.day { min-width: 4.2rem; text-align: right; white-space: nowrap; }

/* The tools */

.toolbox {
  inset: auto 0 0.6rem;
  width: min(58rem, 100vw - 1rem);
  margin-inline: auto;
  padding: 0.1rem 0.9rem 0.5rem;
  user-select: none;
}

.toolbox [role="tablist"] { justify-content: center; margin: 0; }
.toolbox [role="tab"] { padding-block: 0.35rem; min-height: 0; }
.toolbox [role="tabpanel"] { margin: 0; padding: 0.45rem 0 0; }
.choices { display: flex; flex-wrap: wrap; justify-content: center; gap: 0.3rem; }
.hint { margin: 0.3rem 0 0; text-align: center; font-size: 0.8rem; color: var(--faded); }

.choice {
  flex: none;
  min-height: 1.8rem;
  height: auto;
  padding: 0 0.65rem;
  border: 1px solid transparent;
  border-radius: 1rem;
  background: #ffffff0d;
  font-size: 0.85rem;
  font-weight: normal;
}

.choice:hover { background: #ffffff1f; }
.choice[aria-pressed="true"] { border-color: var(--cream); background: #ffffff26; }
.swatch { display: inline-block; flex: none; width: 0.45rem; height: 0.95rem; border-radius: 2px; }
.swatch.van { width: 1rem; height: 0.6rem; border-radius: 2px 5px 5px 2px; }
.choice small { color: var(--faded); }

/* The cards */

.inspector {
  top: 4.75rem;
  right: 1rem;
  width: 21rem;
  max-height: calc(100dvh - 13.5rem);
  overflow-y: auto;
  font-size: 0.88rem;
}

.inspector.left { right: auto; left: 1rem; }
.inspector .close { float: right; margin: -0.2rem -0.5rem 0 0; }
.inspector h2 { margin: 0; font: 1.4rem/1.15 var(--font-heading); color: var(--cream); }
.inspector p { margin: 0.3rem 0 0; color: var(--faded); }

.inspector h3 {
  display: flex;
  justify-content: space-between;
  margin: 0.8rem 0 0.25rem;
  font: 600 0.8rem/1.2 var(--font-sans);
}

.inspector h3 small { font: inherit; font-weight: normal; color: var(--faded); }
.mix { display: flex; overflow: hidden; border-radius: 4px; }
.mix .swatch { width: 0; height: 1.1rem; border-radius: 0; }
.likeness { text-align: right; }
.likeness b { font: 1.2rem var(--font-heading); color: var(--cream); }
.history { display: block; width: 100%; height: 7.5rem; border-radius: 4px; background: #0006; }
.history .room { stroke: white; stroke-dasharray: 3 3; vector-effect: non-scaling-stroke; }
.summary .swatch { vertical-align: -0.15em; }
.inspector ol { margin: 0; padding: 0; list-style: none; }
.inspector li { margin: 0; }
.stamps { display: flex; flex-wrap: wrap; gap: 0.3rem; }

.stamps li {
  padding: 0 0.35rem;
  border: 1px solid;
  border-radius: 3px;
  font: 0.68rem/1.6 ui-monospace, monospace;
  text-transform: uppercase;
  color: #c9a870;
  rotate: -2deg;
}

.stamps li:nth-child(even) { rotate: 1.5deg; }
.stamps li:last-child { color: var(--cream); }
.copies button { display: flex; gap: 0.6rem; width: 100%; padding: 0.1rem 0.4rem; border-radius: 5px; }
.copies button { justify-content: start; align-items: baseline; color: var(--faded); }
.copies button[aria-pressed="true"] { color: var(--cream); background: #ffffff1a; }
.copies .branch-name { white-space: nowrap; }
.line { color: var(--faded); }
.line b { font-weight: normal; color: var(--cream); }
.request { display: flex; flex-direction: row; gap: 0.4rem; margin: 0.6rem 0 0; }
.request button, .request select { flex: 1; height: 2rem; min-height: 0; margin: 0; padding-block: 0; }
.inspector .refusal { color: #ffa070; scroll-margin-bottom: 0.75rem; }
.inspector .refusal:empty { margin: 0; }
.first-to-go { display: flex; flex-direction: row; align-items: center; justify-content: space-between; }
.first-to-go { margin: 0.5rem 0 0; font: 600 0.8rem/1.2 var(--font-sans); }
.first-to-go select { width: 9.5rem; height: 2rem; min-height: 0; margin: 0; padding-block: 0; font-weight: normal; }
.goals li { display: grid; grid-template-columns: auto 1fr 3rem; align-items: center; column-gap: 0.5rem; }
.goals li { scroll-margin-block: 0.75rem; line-height: 1.15; color: var(--faded); }
.goals input { height: 1.8rem; min-height: 0; margin: 0.1rem 0; padding: 0 0.4rem; text-align: right; }
.goals .refusal { grid-column: 2 / -1; }
.goals .refusal:not(:empty) { margin: 0.1rem 0 0.3rem; }

/* A phone zooms in on a field whose text is any smaller. */
@media (pointer: coarse) {
  .goals input, .first-to-go select { font-size: 16px; }
}

/* The About sheet */

.about { width: min(36rem, 100vw - 1.5rem); background: #111829; }
.about .shortcuts { columns: 2 14rem; column-gap: 2rem; display: block; }
.about h2 { font: italic 1.6rem/1.15 var(--font-heading); color: var(--cream); outline: none; }
.legend { display: grid; grid-template-columns: auto 1fr; gap: 0.3rem 1rem; }
.legend dt { font: inherit; font-weight: 600; color: var(--cream); }
.legend dd { margin: 0; color: var(--faded); }

/* The names on the map, which let the pointer through to the canvas */

.nameplate {
  position: fixed;
  translate: -50% -0.8em;
  display: grid;
  gap: 0;
  min-height: 0;
  padding: 0;
  width: auto;
  justify-items: center;
  white-space: nowrap;
  line-height: 1;
  text-shadow: 0 0 4px black, 0 0 8px black;
  pointer-events: none;
  user-select: none;
}

.nameplate b { font: 1em/1 var(--font-heading); letter-spacing: 0.03em; color: var(--cream); }
.nameplate small { font-size: 0.68em; color: var(--faded); }
.nameplate small.stop { color: var(--cream); font-weight: bold; }
.nameplate small.warning { color: #ffa070; }

@media (max-width: 1200px) {
  .zoom { bottom: 7.5rem; }
  main:has(.inspector:not(.left)) .zoom { right: 22.5rem; }
}

@media (max-width: 1080px) {
  .masthead { gap: 1rem; }
  .masthead h1 { font-size: 1.2rem; }
  .help { margin-left: -0.6rem; }
  .tally { gap: 0.9rem; }
  .tally dd, .day { font-size: 1rem; }
}

/* The choices close up, to stay on one row for as long as they can. */
@media (560px < width <= 900px) {
  .choice { padding-inline: 0.4rem; font-size: 0.8rem; }
}

@media (max-width: 820px) {
  .tally { display: none; }
  .zoom { bottom: 9.25rem; }
  .inspector { max-height: calc(100dvh - 14rem); }
}

@media (max-width: 560px) {
  .masthead { flex-wrap: wrap; gap: 0.3rem 1rem; padding-inline: 0.75rem; }
  .masthead hgroup { flex-basis: 100%; }
  .clock { flex: 1; justify-content: space-between; }
  .day { text-align: left; }
  .zoom, main:has(.inspector:not(.left)) .zoom { inset: 9.5rem 0.25rem auto auto; }
  .zoom button:not([aria-label="Show all"]), .toolbox [role="tab"] svg { display: none; }
  .toolbox { padding-inline: 0.5rem; }
  .toolbox [role="tablist"] { gap: 0; justify-content: space-around; font-size: 0.85rem; }
  .inspector, .inspector.left { inset: auto 0.5rem 0.6rem; width: auto; max-height: 48dvh; background: #0d1322; }
}
