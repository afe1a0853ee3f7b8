.waiting-panel { gap: 0.5rem }

label {
  display: grid;
  grid-template-columns: 1fr auto;
  gap: 0 0.5rem;
  font-size: 0.875rem;
  font-weight: 400;
}

span { grid-area: 1 / 1 }
strong { grid-area: 1 / 2 }

input {
  grid-column: 1 / -1;
  width: 100%;
}

/* These two have a swatch of the color that their shoppers have in the sales chart. */
.came-back { --swatch: var(--shoppers) }
.held-out { --swatch: var(--held-out) }

:is(.came-back, .held-out) span::before {
  content: "";
  display: inline-block;
  width: 0.6rem;
  height: 0.6rem;
  margin-right: 0.4rem;
  border-radius: 2px;
  background: var(--swatch);
}
