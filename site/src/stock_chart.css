.plots {
  position: relative;
  margin-top: 0.25rem;
}

.stock-left { --plot-height: 5.5rem }
.daily-sales { --plot-height: 6.5rem }

.under-stock { fill: color-mix(in srgb, var(--stock) 16%, transparent) }

.stock-line {
  fill: none;
  stroke: var(--stock);
  stroke-width: 2.5;
  stroke-linejoin: round;
}

.overflow {
  position: absolute;
  bottom: 0;
  color: var(--muted-foreground);
}

/* The label flies from a pole, which keeps it clear of the line. */
.flagpole {
  position: absolute;
  bottom: 0;
  width: 2px;
  height: 2.25rem;
  background: var(--stock);
}

.flagpole.tall { height: 4.75rem }

.ending {
  position: absolute;
  top: 0;
  left: 0;
  padding: 0.05rem 0.45rem;
  border-radius: 0 0.25rem 0.25rem 0;
  background: var(--stock);
  color: var(--card);
  font-weight: 600;
}

.ending.near-end {
  right: 0;
  left: auto;
  border-radius: 0.25rem 0 0 0.25rem;
}

.pointing {
  position: absolute;
  inset: 0 0 1.5rem 2.75rem;
}

.cursor {
  position: absolute;
  inset-block: 0;
  width: calc(100% / 56);
  background: color-mix(in srgb, var(--foreground) 10%, transparent);
  pointer-events: none;
}

.actual { --part: color-mix(in srgb, var(--foreground) 80%, var(--card)) }
.walked_in { --part: var(--stock) }
.came_back { --part: var(--shoppers) }
.held_out { --part: var(--held-out) }
.turned_away { --part: color-mix(in srgb, var(--foreground) 20%, transparent) }
.bars { fill: var(--part) }

.legend {
  display: flex;
  flex-wrap: wrap;
  gap: 0.125rem 1.125rem;
  margin: -0.5rem 0 0 2.75rem;
  padding: 0;
  list-style: none;
  color: var(--muted-foreground);
  font-size: 0.75rem;
}

.legend li { margin: 0 }

.legend li::before {
  content: "";
  display: inline-block;
  width: 0.6rem;
  height: 0.6rem;
  margin-right: 0.35rem;
  border-radius: 2px;
  background: var(--part);
}

@media (width < 40rem) {
  /* The readout can take two lines here, and the chart mustn't jump when it does. */
  .readout { min-height: 2lh }
}
