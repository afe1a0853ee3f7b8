.terms { gap: 0.5rem }
small { font-size: 0.8125rem }
small + header { margin-top: 0.75rem }

.fields {
  display: grid;
  grid-auto-columns: minmax(0, 1fr);
  grid-auto-flow: column;
  gap: 0.625rem;
}

label {
  font-size: 0.8125rem;
  font-weight: 400;
}

label :global(input) {
  width: 100%;
  min-width: 0;
  font-size: 1rem;
}
