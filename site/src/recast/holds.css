.hold-form {
  display: flex;
  flex-flow: row wrap;
  align-items: center;
  justify-content: center;
  gap: 0.5rem 0.75rem;
  max-width: none;
  padding: 0.75rem 0 0.25rem;
  border-top: 1px solid #3a4180;
}

.hold-form > * {
  align-self: center;
  margin: 0;
}

.hold-form :global(input) {
  background: #ffffff10;
}

.holds {
  display: grid;
  gap: 0.35rem;
  font-size: 0.85rem;
}

ul {
  margin: 0;
  padding: 0;
  list-style: none;
}

li {
  display: grid;
  grid-template-columns: minmax(0, 1fr) auto;
  align-items: center;
  margin: 0 0 0.3rem;
}

li small {
  display: block;
}
