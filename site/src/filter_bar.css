.filter-bar {
  position: sticky;
  top: 0.5rem;
  z-index: 2;
  display: flex;
  flex-wrap: wrap;
  align-items: center;
  gap: 0.3rem 0.5rem;
  min-height: 2.9rem;
  padding: 0.35rem 1rem;
  border: 1px solid light-dark(#dcc68f, #5a4a27);
  border-radius: var(--radius);
  outline: none;
  background: light-dark(#f5e8c4, #332a17);
  box-shadow: 0 2px 8px rgb(0 0 0 / 0.07);
}

.choice {
  min-height: 1.75rem;
  padding: 0 0.5rem 0 0.75rem;
  border: 0;
  border-radius: 1rem;
  background: var(--foreground);
  color: var(--background);
}

.prompt,
.clear {
  margin-left: auto;
}

.prompt {
  font-size: 0.8rem;
  opacity: 0.75;
}
