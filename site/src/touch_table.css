section :global(tr) {
  --row-background: var(--card);
}

button,
strong {
  font-weight: 600;
  text-align: left;
  white-space: normal;
  overflow-wrap: anywhere;
}

button {
  color: var(--primary-text);
  text-decoration: underline;
}

small {
  display: block;
  color: var(--muted-foreground);
}
