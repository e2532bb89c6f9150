@import "stet/look";

@palette { color: #0b6e75; gray: warm }

:root {
  --font-heading: Rockwell, "Roboto Slab", Georgia, serif;
}

@media screen {
  html, body { background: light-dark(#faf6ee, #171615) }
  .print-only { display: none }
}

/* The frame */

.masthead {
  display: flex;
  flex-wrap: wrap;
  align-items: center;
  gap: 0.75rem;
  max-width: 92rem;
  margin-inline: auto;
  padding: 1.1rem clamp(0.75rem, 2vw, 1.5rem);
}

.masthead > svg {
  width: 2.75rem;
  height: 2.75rem;
  padding: 0.55rem;
  border-radius: 0.75rem;
  background: #c9503c;
  color: white;
}

.masthead hgroup { flex: 1 1 16rem }
.masthead h1 { font-size: clamp(1.2rem, 3vw, 1.5rem) }
.masthead p { margin: 0 }

.workbench {
  display: grid;
  grid-template: "overview" "entries" "details" / minmax(0, 1fr);
  align-items: start;
  gap: 1.25rem 1.75rem;
  max-width: 92rem;
  margin-inline: auto;
  padding: 0 clamp(0.75rem, 2vw, 1.5rem) 3rem;
}

.overview { grid-area: overview }
.entries { grid-area: entries }
.entries > nav { display: none }
.details { grid-area: details }
.card { --gap: 0.85rem; padding: 1rem }

.details [role="tab"] { font-size: 1rem }
.chapter { padding-top: 1rem }
.chapter tr { --row-background: var(--card) }
.small-print { margin-top: 1.5rem; font-size: 0.8125rem }
.small-print p { margin: 0 0 0.25rem }

/* A warning lies over the picture of the house. It comes up as a field is left, so if it took room of its
   own, it would shift the page under the pointer. */
@media screen {
  .overview:has(.scene) { display: grid; grid-template-columns: minmax(0, 1fr) }
  .overview:has(.scene) > :is(.alert, .scene) { grid-area: 1 / 1 }
  .overview:has(.scene) > .alert { z-index: 1; align-self: start }
}

@media (min-width: 36rem) {
  .stats { grid-template-columns: repeat(4, 1fr); column-gap: 1.25rem }
}

@media screen and (min-width: 62rem) {
  .workbench {
    grid-template: "entries overview" auto "entries details" 1fr / 25rem minmax(0, 1fr);
  }

  /* The fields scroll by themselves, so that the plan stays in sight while any of them is changed. */
  .entries {
    position: sticky;
    top: 1rem;
    display: grid;
    grid-template: minmax(0, 1fr) auto / minmax(0, 1fr);
    max-height: calc(100dvh - 6rem);
  }

  .fields { overflow-y: auto }

  /* Many browsers hide a scrollbar, so the fields pass under a bar that says what else is there. */
  .entries > nav {
    display: flex;
    z-index: 1;
    justify-content: space-between;
    padding: 0.6rem 1rem;
    border-radius: var(--radius);
    background: var(--selected);
    box-shadow: 0 -0.6rem 0.75rem -0.25rem #0004;
  }

  .jump { display: none }
}

@media print {
  :root { color-scheme: light }
  .screen-only { display: none }
  .masthead, .workbench { padding-inline: 2px }
  .workbench, .chapter { display: block }
  .chapter > * { margin-bottom: 0.75rem }
  .chapter > :is(h2, p, .legend) { break-after: avoid }
  article, #buying { break-inside: avoid }
}

/* Drawings, which are the color of plywood in dark mode too */

.paint-0 { --paint: #b3261e }
.paint-1 { --paint: #12599c }
.paint-2 { --paint: #1c6b34 }
.paint-3 { --paint: #7433a0 }
.paint-4 { --paint: #a81f68 }
.paint-5 { --paint: #075f66 }

.letter {
  display: inline-grid;
  flex: none;
  place-items: center;
  min-width: 1.9rem;
  height: 1.9rem;
  padding-inline: 0.4rem;
  border-radius: 0.45rem;
  background: var(--paint);
  color: white;
  font-weight: 700;
  print-color-adjust: exact;
}

.drawing { display: block; overflow: visible }
.drawing :is(rect, line, circle) { vector-effect: non-scaling-stroke }
.drawing text { text-anchor: middle; dominant-baseline: central }
.drawing .plywood { fill: #f1d5a2; stroke: #8a6535 }
.drawing .painted { fill: var(--paint); font-weight: 800 }
.drawing .size { fill: #4a3820 }
