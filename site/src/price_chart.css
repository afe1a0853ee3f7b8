.prices {
  --plot-height: var(--price-axis-height);
  --handle-color: var(--price);
}

/* Both hints take up their room all the time, so that the chart can't shift under a drag. */
hgroup { flex: 1 }
.hints { display: grid }
.hints span { grid-area: 1 / 1 }

.hints:not(.holding) :last-child,
.hints.holding :first-child { visibility: hidden }

.stairs {
  fill: none;
  stroke: var(--price);
  stroke-width: 3.5;
  stroke-linejoin: round;
}

.suggested {
  fill: none;
  stroke: var(--stock);
  stroke-width: 2;
  stroke-dasharray: 5 4;
}

.under-stairs { fill: color-mix(in srgb, var(--price) 8%, transparent) }
.under-floor { fill: color-mix(in srgb, var(--foreground) 7%, transparent) }
.empty-shelf { fill: color-mix(in srgb, var(--card) 60%, transparent) }

.floor {
  stroke: var(--muted-foreground);
  stroke-width: 1.5;
  stroke-dasharray: 6 4;
}

.sell-out {
  stroke: var(--stock);
  stroke-dasharray: 2 3;
}

.holiday {
  position: absolute;
  bottom: 0;
  display: grid;
  justify-items: center;
  color: var(--muted-foreground);
}

.holiday::after {
  content: "";
  height: 0.4rem;
  border-left: 2px solid;
}

/* Each price hangs on a ticket with a pointed end, as it would in the shop. */
.ticket {
  position: absolute;
  bottom: 0.4rem;
  left: 0.55rem;
  padding: 0.05rem 0.4rem 0.05rem 0.7rem;
  clip-path: polygon(0 50%, 0.5rem 0, 100% 0, 100% 100%, 0.5rem 100%);
  background: var(--price);
  color: var(--card);
  font-size: 0.8125rem;
  font-weight: 600;
  cursor: grab;
  pointer-events: auto;
  touch-action: none;
}

.ticket.near-end {
  right: 0.55rem;
  left: auto;
  padding-inline: 0.4rem 0.7rem;
  clip-path: polygon(0 0, calc(100% - 0.5rem) 0, 100% 50%, calc(100% - 0.5rem) 100%, 0 100%);
}

.date {
  position: absolute;
  top: 0.85rem;
  padding-inline: 0.25rem;
  border-radius: 0.25rem;
  background: var(--card);
  color: var(--price);
  font-weight: 700;
}

.tread,
.riser {
  fill: none;
  stroke: transparent;
  stroke-width: 16;
}

.tread { cursor: ns-resize }
.riser { cursor: ew-resize }

.tread:hover,
.riser:hover { stroke: color-mix(in srgb, var(--price) 15%, transparent) }

/* On a touch screen, a finger on the lines scrolls the page, and only the handles drag. */
@media (pointer: coarse) {
  .tread,
  .riser { display: none }
}

.floor-marker { --handle-color: var(--muted-foreground) }

.floor-label {
  position: absolute;
  bottom: 0.15rem;
  left: 0.8rem;
  color: var(--muted-foreground);
}

.open-space { fill: transparent }
.prices:has(.offer) .open-space { cursor: copy }

.offer-dot {
  position: absolute;
  display: flex;
  padding: 1px;
  border: 1.5px dashed;
  border-radius: 50%;
  background: var(--card);
  color: var(--price);
}
