.changes-switch {
  display: flex;
  flex-wrap: wrap;
  align-items: center;
  gap: 0 0.75rem;
  margin-block: -0.3rem -0.5rem;
}

label {
  margin: 0;
  padding-block: 0.45rem;
  font-weight: 600;
}

.left-out {
  color: var(--muted-foreground);
  font-size: 0.875rem;
}
