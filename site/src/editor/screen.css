.editor {
  display: grid;
  grid-template-columns: minmax(0, 1fr);
  gap: 0.9rem;
  width: 100%;
  max-width: 66rem;
  margin: 0.75rem auto 0;
}
