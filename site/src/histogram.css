.histogram {
  display: grid;
  grid-template-rows: auto minmax(4rem, 1fr) auto;
  gap: 0.15rem;
}

.bins {
  display: flex;
  align-items: end;
  gap: 1px;
  border-bottom: 1px solid var(--input);
}

.bin {
  flex: 1;
  border-radius: 2px 2px 0 0;
  background: var(--tone);
}

.bin:focus-visible {
  z-index: 1;
  outline: 2px solid var(--ring);
}

.has-strikes {
  min-height: 2px;
}

/* The scale runs between the middles of the outer two of the 21 bins. */
.ticks {
  position: relative;
  height: 1rem;
  margin-inline: calc(100% / 42);
  color: var(--muted-foreground);
  font-size: 0.7rem;
}

.ticks span {
  position: absolute;
  translate: -50%;
}

@media (prefers-reduced-motion: no-preference) {
  .bin {
    transition: height 0.25s;
  }
}
