.traffic {
  --plot-height: 12.5rem;
  --handle-color: var(--shoppers);
  justify-content: space-between;
}

.traffic header { padding-bottom: 1rem }
hgroup { flex: 1 }

/* It has room for the largest total, or a new digit could rewrap the heading under a drag. */
.total {
  width: 7rem;
  margin: 0;
  white-space: nowrap;
  text-align: end;
  color: var(--shoppers);
  font-weight: 600;
}

.week {
  fill: color-mix(in srgb, var(--shoppers) 18%, var(--card));
  stroke: color-mix(in srgb, var(--shoppers) 55%, transparent);
}

.visitors {
  position: absolute;
  bottom: 0.6rem;
  color: var(--shoppers);
  font-weight: 600;
}
