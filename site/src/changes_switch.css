.changes-switch {
  display: flex;
  flex-wrap: wrap;
  align-items: center;
  gap: 0 0.75rem;
  margin-block: -0.4rem;
}

label {
  min-height: 2rem;
  align-items: center;
  margin: 0;
  font-weight: 600;
}

.left-out {
  color: var(--muted-foreground);
  font-size: 0.875rem;
}
