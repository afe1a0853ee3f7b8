.waiting-panel { gap: 0.5rem }

label {
  display: grid;
  grid-template-columns: 1fr auto;
  gap: 0 0.5rem;
  font-size: 0.875rem;
  font-weight: 400;
}

span { grid-area: 1 / 1 }
strong { grid-area: 1 / 2 }

input {
  grid-column: 1 / -1;
  width: 100%;
}

.came-back input { --primary: var(--shoppers) }
.held-out input { --primary: var(--held-out) }
