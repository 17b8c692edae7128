.story {
  display: grid;
  line-height: 1.3;
}

.who {
  overflow: hidden;
  font-size: 0.8rem;
  text-overflow: ellipsis;
}

.what {
  color: var(--tone);
  font-weight: 600;
}

.on_beat .what {
  color: var(--muted-foreground);
}

small {
  color: var(--muted-foreground);
  font-size: 0.75rem;
}
