.plot {
  position: relative;
  height: var(--plot-height, 7rem);
  margin: 0 0 1.5rem 2.75rem;
  font-size: 0.75rem;
  user-select: none;
}

.sketchable { cursor: crosshair }

svg {
  position: absolute;
  inset: 0;
  width: 100%;
  height: 100%;
  overflow: visible;
}

svg :global(*) { vector-effect: non-scaling-stroke }

/* A pin has no size. What's in it is centered on the point, unless it places itself. */
.pin {
  position: absolute;
  display: flex;
  align-items: center;
  justify-content: center;
  width: 0;
  height: 0;
  white-space: nowrap;
  pointer-events: none;
}

.grid-line {
  position: absolute;
  inset-inline: 0;
  border-top: 1px solid var(--grid);
}

.grid-line span {
  position: absolute;
  right: calc(100% + 0.625rem);
  translate: 0 -50%;
  color: var(--muted-foreground);
}

.weeks {
  position: absolute;
  inset: 0;
  display: grid;
  grid-template-columns: repeat(8, 1fr);
  border-right: 1px solid var(--grid);
}

.weeks div {
  position: relative;
  border-left: 1px solid var(--grid);
}

.weeks span {
  position: absolute;
  top: calc(100% + 0.3rem);
  color: var(--muted-foreground);
  white-space: nowrap;
}

.closed-days {
  position: absolute;
  inset-block: 0;
  left: 0;
  background: repeating-linear-gradient(135deg, var(--closed) 0 2px, transparent 2px 7px), var(--grid);
  pointer-events: none;
}

.today {
  position: absolute;
  inset-block: 0;
  left: calc(100% - 1px);
  border-left: 2px solid var(--foreground);
}

.today span {
  position: absolute;
  bottom: 100%;
  translate: calc(-50% - 1px);
  font-weight: 700;
  line-height: 1.25;
}

.today .near-end { translate: -100% }

@media (width < 40rem) {
  .weeks div:nth-child(even) span { display: none }
}
