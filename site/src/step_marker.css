/* Each price hangs on a ticket with a pointed end, as it would in the shop. */
.ticket {
  position: absolute;
  bottom: 0.4rem;
  left: 0.55rem;
  padding: 0.05rem 0.4rem 0.05rem 0.7rem;
  clip-path: polygon(0 50%, 0.5rem 0, 100% 0, 100% 100%, 0.5rem 100%);
  background: var(--price);
  color: var(--card);
  font-size: 0.8125rem;
  font-weight: 600;
  cursor: grab;
  pointer-events: auto;
  touch-action: none;
}

.ticket.locked {
  display: flex;
  align-items: center;
  gap: 0.2rem;
  background: var(--muted-foreground);
}

.ticket :global(svg) {
  width: 0.75rem;
  height: 0.75rem;
}

/* Near the end of the chart, a ticket hangs to the left instead. */
.ticket.last-days {
  right: 0.55rem;
  left: auto;
  padding-inline: 0.4rem 0.7rem;
  clip-path: polygon(0 0, calc(100% - 0.5rem) 0, 100% 50%, calc(100% - 0.5rem) 100%, 0 100%);
}

@media (width < 40rem) {
  .ticket.late {
    right: 0.55rem;
    left: auto;
    padding-inline: 0.4rem 0.7rem;
    clip-path: polygon(0 0, calc(100% - 0.5rem) 0, 100% 50%, calc(100% - 0.5rem) 100%, 0 100%);
  }
}

.tread,
.riser {
  fill: none;
  stroke: transparent;
  stroke-width: 16;
}

.tread { cursor: ns-resize }
.riser { cursor: ew-resize }

:is(.ticket, .tread, .riser).locked { cursor: not-allowed }

:is(.tread, .riser):not(.locked):hover { stroke: color-mix(in srgb, var(--price) 15%, transparent) }

/* On a touch screen, a finger on the lines scrolls the page, and only the handles drag. */
@media (pointer: coarse) {
  .tread,
  .riser { display: none }
}
