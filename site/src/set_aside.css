section :global(td) {
  white-space: normal;
}

section :global(tr) {
  --row-background: var(--card);
}
