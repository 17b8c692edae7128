.back {
  justify-self: start;
  margin-bottom: -0.4rem;
}
