.ledger {
  --row-background: var(--card);
  outline: none;
}

input,
select {
  width: 6rem;
  min-height: 1.875rem;
  height: 1.875rem;
  padding-block: 0;
}

input { text-align: right }

.totals {
  display: grid;
  grid-template-columns: repeat(auto-fit, minmax(16rem, 1fr));
  gap: 1rem 3rem;
}
