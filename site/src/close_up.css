/* On many bells it takes a line of its own, and the rows that were set aside go below. */
section {
  flex: 4 1 max(30rem, var(--readable-width) + 2.5rem);
}

/* The padding leaves room for a late disc in the last place. */
.rows {
  margin-inline: -1rem;
  padding: 2px 1rem;
  overflow-x: auto;
}

header {
  display: flex;
  align-items: center;
  gap: 0.3rem;
}

header h3 {
  flex: 1;
}

header [aria-pressed="true"] {
  background: var(--selected);
  box-shadow: inset 0 0 0 1.5px var(--foreground);
}

svg {
  display: block;
  width: 100%;
  min-width: var(--readable-width);
  max-height: 27rem;
  overflow: visible;
  font-size: 12px;
}

text {
  dominant-baseline: central;
  text-anchor: middle;
}

.row-number,
.reason {
  fill: var(--muted-foreground);
}

.row-number {
  text-anchor: start;
}

.beat {
  stroke: var(--input);
  opacity: 0.6;
}

.blue-line {
  fill: none;
  stroke: var(--early);
  stroke-linejoin: round;
  stroke-width: 2;
  opacity: 0.55;
}

.set-aside {
  fill: var(--muted);
  stroke: var(--input);
  stroke-dasharray: 3 3;
}

.faded {
  opacity: 0.4;
}

.disc:focus:not(:focus-visible) {
  outline: none;
}

.disc circle {
  fill: color-mix(in srgb, var(--tone) 16%, var(--card));
  stroke: var(--tone);
  stroke-width: 1.5;
}

.disc text {
  fill: var(--foreground);
  font-weight: 600;
}

.is-stumble circle {
  fill: var(--tone);
}

.is-stumble text {
  fill: var(--card);
}

.is-filtered-out circle {
  fill: var(--card);
  stroke: var(--border);
}

.is-filtered-out text {
  fill: var(--muted-foreground);
  font-weight: 400;
}

.is-sounding circle {
  scale: 1.35;
  fill: #f0c455;
}

.is-sounding text {
  fill: #261d12;
}

@media (prefers-reduced-motion: no-preference) {
  .disc:not(.is-sounding) circle {
    transition: scale 0.5s, fill 0.5s;
  }
}
