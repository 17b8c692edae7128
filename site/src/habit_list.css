ul {
  display: grid;
  grid-template-columns: repeat(auto-fill, minmax(15rem, 1fr));
  margin: 0 -0.5rem;
  padding: 0;
  list-style: none;
}

li {
  margin: 0;
}

.ringer {
  display: grid;
  grid-template-columns: auto minmax(0, 1fr);
  align-items: center;
  gap: 0.7rem;
  width: 100%;
  padding: 0.35rem 0.5rem;
  border-radius: 8px;
  text-align: left;
  cursor: pointer;
}

.ringer:hover {
  background: var(--secondary);
}

.ringer[aria-pressed="true"] {
  background: var(--selected);
  box-shadow: inset 0 0 0 1.5px var(--foreground);
}

.bell {
  display: grid;
  place-items: center;
  width: 40px;
  height: 40px;
  background: var(--tone);
  color: var(--card);
  font-weight: 700;
  clip-path: path("M20 0Q32 1 33 17Q33 29 40 34V36H24Q20 43 16 36H0V34Q7 29 7 17Q8 1 20 0Z");
}

/* Beside the charts, a short list stays in view, so that a habit can be chosen from anywhere. A
   long one scrolls with the page, so that none of it is cut off. */
@media (width > 66rem) {
  .is-short {
    position: sticky;
    top: 0.5rem;
    max-height: calc(100dvh - 1rem);
    overflow-y: auto;
  }
}
