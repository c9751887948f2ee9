.list-head {
  display: flex;
  align-items: center;
  justify-content: space-between;
  gap: 1rem;
  margin-bottom: 0.75rem;
}

.list-head button {
  flex: none;
}

.row-buttons {
  display: inline-flex;
  flex: none;
}

.form-dialog {
  width: 32rem;
}

form > * {
  max-width: none;
}

.picker {
  display: grid;
  gap: 0.35rem;
}

.picker > span {
  font-weight: 500;
}

form :global(.pair) {
  display: grid;
  grid-template-columns: 1fr 1fr;
  align-items: start;
  gap: 1rem;
}
