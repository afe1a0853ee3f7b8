.ledger {
  --row-background: var(--card);
  outline: none;
}

.ledger :global(input),
select {
  width: 6rem;
  min-height: 1.875rem;
  height: 1.875rem;
  padding-block: 0;
}

.ledger :global(input) { text-align: right }

/* It takes the place of a row's Remove button. */
.lock {
  display: inline-grid;
  place-items: center;
  width: 1.875rem;
  vertical-align: middle;
  color: var(--muted-foreground);
}

.totals {
  display: grid;
  grid-template-columns: repeat(auto-fit, minmax(16rem, 1fr));
  gap: 1rem 3rem;
}

/* Until the rows become cards, the days and those who waited make way for the revenue. */
@media (40rem <= width < 52rem) {
  .ledger :global(tr > :is(:nth-child(4), :nth-child(6))) { display: none }
}
