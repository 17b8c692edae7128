section :global(tr) {
  --row-background: var(--card);
}

/* With the column of rows left out, the headings have to wrap on a laptop. */
section :global(th button) {
  line-height: 1.2;
  text-align: inherit;
  white-space: normal;
}

button,
strong {
  font-weight: 600;
  text-align: left;
  white-space: normal;
  overflow-wrap: anywhere;
}

button {
  color: var(--primary-text);
  text-decoration: underline;
}

small {
  display: block;
  color: var(--muted-foreground);
}
