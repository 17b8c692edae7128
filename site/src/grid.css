header {
  display: flex;
  flex-wrap: wrap;
  align-items: baseline;
  gap: 0 0.75rem;
}

.hint {
  margin-bottom: 0.3rem;
}

.hint strong {
  color: var(--tone);
}

.blocks {
  display: flex;
  flex-wrap: wrap;
  gap: 0.75rem 1.25rem;
  overflow-x: auto;
}

.block {
  display: grid;
  flex-basis: min-content;
  gap: 2px;
  padding: 0 2px 2px 0;
}

h4,
.column,
.bell {
  font-size: 0.72rem;
  line-height: 1.2;
}

h4 {
  margin: 0 0 0 1.2rem;
  font-weight: 600;
}

.line {
  display: grid;
  grid-auto-columns: minmax(1.8rem, 1fr);
  grid-auto-flow: column;
  grid-template-columns: 1.1rem;
  align-items: center;
  gap: 2px;
}

.column {
  color: var(--muted-foreground);
  text-align: center;
}

.bell {
  border-radius: 1rem;
  font-weight: 700;
  text-align: center;
}

.is-chosen .bell {
  background: var(--foreground);
  color: var(--background);
}

.square {
  display: block;
  height: 1.35rem;
  min-height: 0;
  padding: 0;
  border-radius: 3px;
  font-size: 0.72rem;
  font-variant-numeric: tabular-nums;
  text-align: center;
}

/* The color stops well short of full strength, so that the figure on it can still be read. */
button.square {
  background: color-mix(in srgb, var(--tone) calc(min(var(--strength) * 0.9 + 8%, 62%)), var(--card));
  font-weight: 600;
  cursor: pointer;
}

button.on_beat {
  background: var(--muted);
  color: var(--muted-foreground);
  font-weight: 400;
}

button.is-thin {
  font-size: 0.6rem;
  font-weight: 400;
  opacity: 0.75;
}

button.square:hover {
  outline: 1px solid var(--foreground);
}

button.square[aria-pressed="true"] {
  outline: 2px solid var(--foreground);
}

@media (pointer: coarse) {
  .square {
    height: 2rem;
  }
}
