ul {
  margin: 0 -0.5rem;
  padding: 0;
  list-style: none;
}

li {
  margin: 0;
  border-radius: 8px;
}

.is-chosen {
  box-shadow: inset 0 0 0 1.5px var(--foreground);
}

button {
  align-items: center;
  gap: 0.5rem;
  width: 100%;
  padding: 0.35rem 0.5rem;
  border-radius: 8px;
  text-align: left;
  white-space: normal;
}

button:enabled {
  cursor: pointer;
}

button:enabled:hover {
  background: color-mix(in srgb, var(--foreground) 6%, transparent);
}

.ringer {
  display: grid;
  grid-template-columns: minmax(0, 1fr) auto;
  row-gap: 0.15rem;
}

.badge {
  grid-row: 2;
  justify-self: start;
}

.turns {
  padding-bottom: 0.3rem;
}

.turns .hint {
  margin: 0 0.5rem 0.2rem;
}

.turn {
  display: grid;
  grid-template-columns: minmax(0, 3fr) minmax(0, 2fr) 5.6rem;
  font-size: 0.82rem;
  line-height: 1.25;
}

.where,
.figure {
  display: grid;
  overflow-wrap: anywhere;
}

.figure {
  text-align: right;
}

.figure strong:not(.on_beat) {
  color: var(--tone);
}

small {
  color: var(--muted-foreground);
  font-size: 0.75rem;
}

.track {
  position: relative;
  align-self: stretch;
  margin-block: -0.35rem;
  background: linear-gradient(var(--input), var(--input)) center / 1px 100% no-repeat;
}

.unnamed {
  margin: 0.6rem 0 0;
}
