form {
  display: grid;
  grid-template-columns: 14rem minmax(0, 28rem);
  gap: 0.75rem 1.5rem;
}

/* The dates and the text scroll as one, so that each line stays beside its day. */
.sheet {
  display: grid;
  grid-template-columns: auto minmax(0, 1fr);
  grid-template-rows: max-content;
  height: 11.25rem;
  overflow-y: auto;
  border: 1px solid var(--border);
  border-radius: 0.375rem;
  line-height: 1.5rem;
}

.sheet:focus-within { outline: 2px solid var(--stock) }

ol {
  margin: 0;
  padding: 0;
  list-style: none;
  border-right: 1px solid var(--border);
  color: var(--muted-foreground);
  font-size: 0.8125rem;
}

li {
  margin: 0;
  padding-inline: 0.25rem 0.625rem;
  white-space: nowrap;
}

li span {
  display: inline-block;
  width: 1.25rem;
  margin-right: 0.625rem;
  text-align: right;
  font-size: 0.6875rem;
  line-height: 1;
}

li.closed { background: var(--closed) }

li.at-fault {
  background: var(--destructive);
  color: var(--card);
}

/* It has a row for every line, and no scrollbar to take up room, so it can't slip past the dates. */
textarea {
  field-sizing: fixed;
  width: 100%;
  max-height: none;
  overflow-y: hidden;
  scrollbar-width: none;
  padding: 0 0.625rem;
  border: none;
  border-radius: 0;
  outline: none;
  box-shadow: none;
  background: none;
  font-size: 1rem;
  line-height: inherit;
  resize: none;
}

.beside {
  display: grid;
  align-content: start;
  justify-items: start;
  gap: 0.5rem;
}

.beside p {
  margin: 0;
  font-size: 0.875rem;
}

.beside .standing { font-size: 1.0625rem }

@media (width < 40rem) {
  form { grid-template-columns: minmax(0, 1fr) }
}
