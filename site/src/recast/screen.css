.workbench {
  display: grid;
  grid-template-columns: minmax(0, 1fr) 19rem;
  gap: 1rem;
}

@media (width < 60rem) {
  .workbench {
    grid-template-columns: minmax(0, 1fr);
  }
}
