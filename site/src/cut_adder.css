.open-space { fill: transparent }
:global(.prices):has(.offer) .open-space { cursor: copy }

.offer-dot {
  position: absolute;
  display: flex;
  padding: 1px;
  border: 1.5px dashed;
  border-radius: 50%;
  background: var(--card);
  color: var(--price);
}
