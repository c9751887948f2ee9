.workbench {
  display: grid;
  grid-template-columns: minmax(0, 1fr) clamp(15.5rem, 23vw, 19rem);
  gap: 1rem;
}

@media (width < 60rem) {
  .workbench {
    grid-template-columns: minmax(0, 1fr);
  }
}
