.date-list {
  display: grid;
  gap: 0.35rem;
  font-size: 0.85rem;
}

ul {
  margin: 0;
  padding: 0;
  list-style: none;
}

li {
  display: grid;
  grid-template-columns: minmax(0, 1fr) auto;
  align-items: center;
  margin: 0 0 0.3rem;
}

small {
  display: block;
}
