.back {
  justify-self: start;
  margin-bottom: -0.4rem;
}

/* The ringers are beside the table, and the suspect bells are under it. */
.night {
  display: grid;
  grid-template: auto 1fr / minmax(0, 1fr) 24rem;
  align-items: start;
  gap: 0.75rem 1rem;
}

.night > :global(#ringers) {
  grid-area: 1 / 2 / 3;
}

@media (max-width: 76rem) {
  .night {
    grid-template: none / minmax(0, 1fr);
  }

  .night > :global(#ringers) {
    grid-area: auto;
  }
}
