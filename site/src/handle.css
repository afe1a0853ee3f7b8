/* The handle is larger than its dot, so that it's easy to catch. */
.handle {
  position: absolute;
  z-index: 2;
  display: grid;
  place-items: center;
  width: 1.75rem;
  height: 1.75rem;
  border-radius: 50%;
  cursor: grab;
  outline-offset: -2px;
  pointer-events: auto;
  touch-action: none;
}

.handle::before {
  content: "";
  width: 0.95rem;
  height: 0.95rem;
  border: 3px solid var(--handle-color);
  border-radius: 50%;
  background: var(--card);
  box-shadow: 0 1px 3px #0004;
  transition: scale 120ms;
}

.handle:hover::before,
.held::before {
  background: var(--handle-color);
  scale: 1.2;
}

/* A finger on a locked dot scrolls the page, so it has to be under any dot that can be dragged. */
.handle[aria-readonly="true"] {
  --handle-color: var(--muted-foreground);
  z-index: 1;
  cursor: not-allowed;
  touch-action: auto;
}

.handle[aria-readonly="true"]::before {
  border-radius: 0.2rem;
  background: var(--handle-color);
  scale: 0.8;
}

@media not (pointer: coarse) {
  .handle.pointed-at { z-index: 3 }
}

@media (pointer: coarse) {
  .handle {
    width: 2.25rem;
    height: 2.25rem;
  }
}
