.summary {
  position: sticky;
  top: 0;
  z-index: 5;
  display: grid;
  grid-template-columns: 1fr 1fr 1fr var(--side-width);
  margin: 0;
  border-radius: var(--radius) var(--radius) 0 0;
  background: var(--spruce);
  color: #f7f3e8;
}

.summary div {
  min-width: 0;
  padding: 0.7rem var(--panel-padding);
}

.summary div + div { border-left: 1px solid #ffffff1f }

dt,
dd {
  margin: 0;
  color: #b9d2c6;
  font-size: 0.8125rem;
  font-weight: 400;
  line-height: 1.3;
  /* A line that wrapped would move the charts under a drag. */
  overflow: hidden;
  text-overflow: ellipsis;
  white-space: nowrap;
}

dt + dd {
  color: inherit;
  font-size: min(1.75rem, 2.2vw);
  font-weight: 650;
  letter-spacing: -0.02em;
}

.waiting dt + dd { color: #f6c861 }

.difference {
  color: #8ff0c0;
  font-weight: 600;
}

.loss dt + dd,
.difference.worse { color: #ffa9a9 }

@media (width < 75rem) {
  .summary { grid-template-columns: repeat(4, 1fr) }
}

@media (width < 40rem) {
  .summary { grid-template-columns: 1fr 1fr }
  .summary div { padding-block: 0.35rem }
  dt, dd { font-size: 0.6875rem }
  dt + dd { font-size: 1.0625rem }
}

@media (height < 32rem) {
  .summary { position: static }
}
