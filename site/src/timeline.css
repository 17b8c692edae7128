.timeline {
  position: relative;
  display: grid;
  grid-template-columns: auto minmax(0, 1fr);
  grid-template-rows: 4rem 9.5rem auto;
  gap: 0.6rem 0.5rem;
  color: var(--muted-foreground);
  font-size: 0.7rem;
}

.labels {
  display: flex;
  flex-direction: column;
  justify-content: space-between;
  line-height: 1;
  text-align: right;
}

.labels strong {
  color: var(--tone, var(--primary-text));
}

.row-numbers {
  display: flex;
  grid-column: 2;
  justify-content: space-between;
  margin-top: -0.3rem;
}

svg {
  width: 100%;
  height: 100%;
  overflow: visible;
}

.scrubber {
  position: absolute;
  inset: 0;
  grid-area: 1 / 2 / 3 / 3;
  cursor: ew-resize;
  touch-action: pan-y;
  user-select: none;
}

.window {
  position: absolute;
  inset-block: -3px;
  min-width: 4px;
  border: 1.5px solid var(--primary-text);
  border-radius: 4px;
  background: rgb(220 170 60 / 0.14);
}

input:focus-visible + .window {
  outline: 2px solid var(--ring);
  outline-offset: 2px;
}

.pace {
  border-block: 1px solid var(--border);
}

/* The drawings are stretched, but their lines and dots keep their shape. */
path {
  fill: none;
  stroke-linecap: round;
  stroke-linejoin: round;
  vector-effect: non-scaling-stroke;
}

.pace-line {
  stroke: var(--primary-text);
  stroke-width: 1.75;
}

.clean {
  fill: var(--secondary);
}

.beat {
  stroke: var(--input);
}

.dots {
  stroke: var(--tone);
  stroke-width: 2.5;
  opacity: 0.6;
}

.others {
  stroke: var(--on-beat);
  opacity: 0.2;
}

.chosen .dots {
  stroke-width: 4;
  opacity: 0.9;
}

.dots.stumbles {
  stroke-width: 5.5;
  opacity: 1;
}

.faded {
  opacity: 0.4;
}
