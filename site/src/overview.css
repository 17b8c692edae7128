.overview {
  display: grid;
  grid-template-columns: repeat(auto-fit, minmax(9.5rem, 1fr));
  gap: 0.75rem 1.5rem;
  margin: 0;
}

.overview > div,
.no-changes {
  padding-left: 0.8rem;
  border-left: 2px solid var(--border);
}

.no-changes p {
  margin: 0;
}

dt {
  color: var(--muted-foreground);
  font-size: 0.72rem;
  font-weight: 600;
  letter-spacing: 0.06em;
  text-transform: uppercase;
}

dd {
  margin: 0;
  font-size: 0.8rem;
}

.value {
  font: 600 1.45rem/1.25 var(--font-heading);
  white-space: nowrap;
}
