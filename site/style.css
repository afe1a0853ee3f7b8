@import "stet/look";

@palette { color: #1d6b4f; gray: warm }

:root {
  --font-size: 15px;
  --radius: 10px;

  /* Each color means the same thing in every chart. */
  --price: light-dark(#b5203f, #ff8497);
  --stock: light-dark(#1d7a58, #5fcf9f);
  --shoppers: light-dark(#3a679c, #8db7ea);
  --held-out: light-dark(#d08a00, #f2bd4b);

  --spruce: light-dark(#143d2f, #16382c);
  --paper: light-dark(#f6f1e7, #121311);
  --grid: color-mix(in srgb, var(--foreground) 8%, transparent);
  --closed: color-mix(in srgb, var(--foreground) 9%, transparent);

  --side-width: 23rem;
  --panel-padding: 1.25rem;
  --price-axis-height: clamp(17rem, 36vh, 26rem);

  /* A control that takes the focus has to clear the figures that stick to the top. */
  scroll-padding-top: 9rem;
}

body {
  background: var(--paper);
  font-variant-numeric: tabular-nums;
}

main {
  max-width: 92rem;
  margin: 0 auto;
  padding: 0 1.5rem 2rem;
}

.masthead {
  display: flex;
  flex-wrap: wrap;
  align-items: center;
  gap: 0.5rem 0.875rem;
  padding-block: 0.875rem;
}

.masthead > svg {
  width: 2.25rem;
  height: 2.25rem;
  color: var(--price);
}

.masthead hgroup { flex: 1 1 16rem }
.toolbar { --gap: 0.25rem }
.examples span { padding-block: 0.3rem }
.examples small { display: block }

h1 {
  margin: 0;
  font: 700 1.625rem/1.15 "Iowan Old Style", "Palatino Linotype", Georgia, "Liberation Serif", serif;
}

h2 {
  margin: 0;
  font-size: 1rem;
}

hgroup p {
  margin: 0;
  color: var(--muted-foreground);
  font-size: 0.8125rem;
}

input:invalid { border-color: var(--destructive) }

.board {
  border-radius: var(--radius);
  background: var(--card);
  box-shadow: 0 0 0 1px var(--grid), 0 8px 30px #0000000f;
}

/* The charts on the left share their days, and those in the first row share their prices. */
.panels {
  display: grid;
  grid-template-columns: minmax(0, 1fr) var(--side-width);
}

.panel {
  display: flex;
  flex-direction: column;
  gap: 0.75rem;
  min-width: 0;
  padding: 0.875rem var(--panel-padding);
}

.panel:nth-child(n + 3) { border-top: 1px solid var(--border) }
.panel:nth-child(even) { border-left: 1px solid var(--border) }

.panel > header {
  display: flex;
  flex-wrap: wrap;
  align-items: start;
  justify-content: space-between;
  gap: 0.25rem 1rem;
}

/* Plots that are side by side line up at the bottom, however their headings wrap. */
.prices > header,
.demand > header {
  flex: 1;
  padding-bottom: 1.25rem;
}

/* A column of amounts, whose last line is their total. */
.sum {
  display: block;
  margin: auto 0 0;
  font-size: 0.875rem;
}

.sum div {
  display: flex;
  justify-content: space-between;
  gap: 1rem;
  padding-block: 0.125rem;
}

.sum :is(dt, dd) { margin: 0 }
.sum dd { white-space: nowrap }

.sum div:last-child {
  margin-top: 0.125rem;
  border-top: 1px solid var(--foreground);
}

.sum div:last-child > * {
  color: var(--foreground);
  font-weight: 700;
}

/* The ledger needs the whole width sooner than the charts do. */
@media (width < 75rem) {
  .ledger,
  .panel.terms:nth-child(even) {
    grid-column: 1 / -1;
    border-left: none;
  }
}

@media (width < 60rem) {
  .panels { grid-template-columns: minmax(0, 1fr) }
  .panel:nth-child(n + 2) { border-top: 1px solid var(--border) }
  .panel:nth-child(even) { border-left: none }
}

@media (width < 40rem) {
  :root { --panel-padding: 0.875rem }
  main { padding-inline: 0.5rem }
  h1 { font-size: 1.3rem }
}

/* Words about what only a mouse or a keyboard can do. */
@media (pointer: coarse) {
  .with-mouse { display: none }
}
