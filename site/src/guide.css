.guide {
  display: grid;
  grid-template-columns: repeat(auto-fit, minmax(16rem, 1fr));
  gap: 1rem 2.5rem;
  padding: 1.75rem var(--panel-padding) 0;
}

h2 { font-size: 0.875rem }

p {
  margin: 0.25rem 0 0;
  color: var(--muted-foreground);
  font-size: 0.8125rem;
}
