.prices {
  --plot-height: var(--price-axis-height);
  --handle-color: var(--price);
}

/* The buttons are above all the words that change, so that they stay under the pointer. */
.prices > header {
  align-content: start;
  column-gap: 0.5rem;
}

h2 { flex: auto }

/* Two quick taps are two presses, and not a zoom. */
.row {
  --gap: 0.5rem;
  touch-action: manipulation;
}

/* Both hints take up their room all the time, so that the chart can't shift under a drag. */
.hints {
  display: grid;
  width: 100%;
  margin: 0;
  color: var(--muted-foreground);
  font-size: 0.8125rem;
}

.hints > span { grid-area: 1 / 1 }

.hints:not(.holding) > .while-held,
.hints.holding > .at-rest,
.hints.refusing > :not([role="status"]) { visibility: hidden }

.stairs {
  fill: none;
  stroke: var(--price);
  stroke-width: 3.5;
  stroke-linejoin: round;
}

.suggested {
  fill: none;
  stroke: var(--stock);
  stroke-width: 2;
  stroke-dasharray: 5 4;
}

.under-stairs { fill: color-mix(in srgb, var(--price) 8%, transparent) }
.under-floor { fill: color-mix(in srgb, var(--foreground) 7%, transparent) }
.empty-shelf { fill: color-mix(in srgb, var(--card) 60%, transparent) }

.floor {
  stroke: var(--muted-foreground);
  stroke-width: 1.5;
  stroke-dasharray: 6 4;
}

.sell-out {
  stroke: var(--muted-foreground);
  opacity: 0.5;
}

.no-stock {
  position: absolute;
  top: 0.2rem;
  left: 0.35rem;
  color: var(--muted-foreground);
}

.holiday {
  position: absolute;
  bottom: 0;
  display: grid;
  justify-items: center;
  color: var(--muted-foreground);
}

.holiday::after {
  content: "";
  height: 0.4rem;
  border-left: 2px solid;
}

.floor-marker { --handle-color: var(--muted-foreground) }

.floor-label {
  position: absolute;
  top: 0.15rem;
  left: 0.8rem;
  color: var(--muted-foreground);
}

.floor-label.above { top: -1.25rem }

/* Words under a point of the chart. */
.prices :global(.caption) {
  position: absolute;
  top: 0.85rem;
  padding-inline: 0.25rem;
  border-radius: 0.25rem;
  background: var(--card);
  color: var(--price);
  font-weight: 700;
}

@media (width < 40rem) {
  .no-stock { display: none }
}
