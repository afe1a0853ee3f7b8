.waiting-panel { gap: 0.5rem }

label {
  display: grid;
  grid-template-columns: 1fr auto;
  gap: 0 0.5rem;
  font-size: 0.875rem;
  font-weight: 400;
}

input {
  grid-column: 1 / -1;
  width: 100%;
  accent-color: var(--slider-color, var(--muted-foreground));
}

.came-back { --slider-color: var(--shoppers) }
.held-out { --slider-color: var(--held-out) }
