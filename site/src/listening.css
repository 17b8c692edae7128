.listen {
  --gap: 0.5rem;
  margin-top: 0.75rem;
}

button {
  flex: 1 1 10rem;
}
