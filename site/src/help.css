.help {
  width: min(40rem, 100vw - 2rem);
  max-width: none;
}

header {
  display: flex;
  align-items: center;
  justify-content: space-between;
}

h2 {
  font-size: 1.4rem;
}

h3 {
  margin: 1rem 0 0.2rem;
  font: 600 1.05rem var(--font-heading);
}

p {
  margin: 0 0 0.5rem;
}
