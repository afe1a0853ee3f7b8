.traffic {
  --plot-height: 12.5rem;
  --handle-color: var(--shoppers);
  justify-content: space-between;
}

.traffic header { padding-bottom: 1rem }

.total {
  margin: 0;
  color: var(--shoppers);
  font-weight: 600;
}

.week {
  fill: color-mix(in srgb, var(--shoppers) 18%, var(--card));
  stroke: color-mix(in srgb, var(--shoppers) 55%, transparent);
}

.visitors {
  position: absolute;
  bottom: 0.6rem;
  color: var(--shoppers);
  font-weight: 600;
}
