section {
  container-type: inline-size;
}

.leans {
  display: grid;
  grid-template-columns: minmax(0, 1fr);
  gap: 0.75rem 1.1rem;
}

@container (width > 26rem) {
  .leans {
    grid-template-columns: 1fr 1fr;
  }
}

@container (width > 48rem) {
  .leans {
    grid-template-columns: 1.2fr 1fr 1fr 1fr;
  }
}

.pair {
  display: grid;
  grid-template-rows: auto 1fr;
  gap: 0.5rem;
}

.lean {
  --name: 2.3rem;
  --figure: 2.1rem;
}

.by-bell {
  --name: 4.3rem;
}

.axis {
  display: grid;
  grid-template-columns: 1fr 1fr;
  gap: 0.8rem;
  padding: 0 calc(var(--figure) + 0.3rem) 0 calc(var(--name) + 0.3rem);
  font-size: 0.7rem;
  font-weight: 600;
}

.axis span {
  color: var(--tone);
}

.axis .early {
  text-align: right;
}

.lean-row {
  display: grid;
  grid-template-columns: var(--name) 1fr var(--figure);
  align-items: center;
  gap: 0;
  width: 100%;
  height: 1.6rem;
  min-height: 0;
  padding: 0 0.3rem;
  border-radius: 5px;
  font-size: 0.82rem;
  text-align: left;
  cursor: pointer;
}

.lean-row:hover {
  background: var(--secondary);
}

.lean-row[aria-pressed="true"] {
  background: var(--selected);
  box-shadow: inset 0 0 0 1.5px var(--foreground);
}

.has-choice .lean-row[aria-pressed="false"] .track {
  opacity: 0.45;
}

.name {
  overflow: hidden;
  font-weight: 600;
  text-overflow: ellipsis;
  white-space: nowrap;
}

.name small {
  color: var(--muted-foreground);
  font-size: inherit;
  font-weight: 400;
}

.figure {
  font-variant-numeric: tabular-nums;
  text-align: right;
}

.track {
  position: relative;
  height: 100%;
  background: linear-gradient(var(--input), var(--input)) center / 1px 100% no-repeat;
}

.hint {
  margin: 0.5rem 0 0;
}

@media (pointer: coarse) {
  .lean-row {
    height: 2.1rem;
  }
}
