section {
  flex: 3 1 23rem;
}

@media (max-width: 66rem) {
  section {
    flex-basis: 100%;
  }
}

section :global(td) {
  white-space: normal;
}

section :global(tr) {
  --row-background: var(--card);
}
