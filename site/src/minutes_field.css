.minutes {
  display: grid;
  gap: 0.35rem;
}

form > .minutes {
  max-width: none;
}
