.demand {
  --plot-height: var(--price-axis-height);
  --handle-color: var(--shoppers);
  padding-right: calc(var(--panel-padding) + 0.5rem);
}

.under-curve { fill: color-mix(in srgb, var(--shoppers) 12%, transparent) }

.won {
  fill: color-mix(in srgb, var(--price) 16%, var(--card));
  stroke: var(--price);
}

.curve {
  fill: none;
  stroke: var(--shoppers);
  stroke-width: 3;
  stroke-linejoin: round;
}

.tick {
  position: absolute;
  top: 0.3rem;
  color: var(--muted-foreground);
}

.guide {
  position: absolute;
  inset-inline: 0;
  border-top: 1px dashed color-mix(in srgb, var(--price) 45%, transparent);
  pointer-events: none;
}

.guide.held {
  z-index: 1;
  border-top: 1px solid var(--price);
}

/* A label is on a card of its own, so that close prices cover each other and don't mingle. */
.reach {
  position: absolute;
  right: 0;
  padding-inline: 0.25rem;
  translate: 0 -50%;
  background: var(--card);
  color: var(--price);
  font-weight: 600;
  line-height: 1.1;
}

.reach.crowded {
  right: auto;
  left: 0.25rem;
}

.knot-reading {
  position: absolute;
  bottom: 0.75rem;
  z-index: 4;
  display: none;
  padding-inline: 0.35rem;
  border-radius: 0.25rem;
  background: var(--shoppers);
  color: var(--card);
  font-weight: 600;
}

:global(.handle):is(:hover, :focus-visible) + .knot-reading,
:global(.handle.held) + .knot-reading { display: block }
