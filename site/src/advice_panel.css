.advice {
  gap: 0.5rem;
  outline: none;
  background: color-mix(in srgb, var(--stock) 6%, transparent);
}

.stale > :not(header) { opacity: 0.45 }

h2 {
  display: flex;
  align-items: center;
  gap: 0.4rem;
}

h2 :global(svg) { color: var(--stock) }

p { margin: 0 }

.instruction {
  font-size: 1.0625rem;
  line-height: 1.3;
}

/* The button stays under the pointer from one suggestion to the next. */
.advice > .instruction { min-height: 2lh }

.gain { color: var(--stock) }

.gain strong {
  font-size: 1.75rem;
  letter-spacing: -0.02em;
}

dl {
  display: block;
  margin: auto 0 0;
  font-size: 0.875rem;
}

dl div {
  display: flex;
  justify-content: space-between;
  gap: 0.5rem;
  padding-block: 0.3rem;
  border-top: 1px solid var(--grid);
}

dt,
dd { margin: 0 }

.buttons button { flex: 1 }
.danger { font-size: 0.875rem }

.nothing-helps {
  display: grid;
  justify-items: center;
  gap: 0.5rem;
  margin-block: auto;
  text-align: center;
}

.nothing-helps :global(svg) {
  width: 3rem;
  height: 3rem;
  color: var(--stock);
}

.nothing-helps .muted { font-size: 0.875rem }
