h4 {
  margin: 0.5rem 0 0.1rem;
  color: var(--tone);
  font-size: 1rem;
}

ul,
p:last-child {
  margin: 0;
}

ul {
  padding: 0;
  list-style: none;
}

li {
  margin: 0;
  overflow-wrap: anywhere;
}

small {
  color: var(--muted-foreground);
}
