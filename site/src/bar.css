.bar,
.whisker {
  position: absolute;
  top: 50%;
  translate: 0 -50%;
}

.bar {
  height: 0.85rem;
  border-radius: 2px;
  background: var(--tone);
}

.whisker {
  height: 0.4rem;
  border-inline: 1px solid;
  background: linear-gradient(currentColor, currentColor) center / 100% 1px no-repeat;
  opacity: 0.6;
}

@media (prefers-reduced-motion: no-preference) {
  .bar,
  .whisker {
    transition: left 0.25s, right 0.25s, background-color 0.25s;
  }
}
