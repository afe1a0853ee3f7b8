.heat-map { animation: appear 180ms }

path {
  fill: var(--stock);
  pointer-events: none;
}

.shade-0 {
  fill: var(--foreground);
  opacity: 0.06;
}

.shade-1 { opacity: 0.18 }
.shade-2 { opacity: 0.3 }
.shade-3 { opacity: 0.46 }
.shade-4 { opacity: 0.66 }
.shade-5 { opacity: 0.92 }

@keyframes appear {
  from { opacity: 0 }
}
