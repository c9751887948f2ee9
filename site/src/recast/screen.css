.headline {
  display: flex;
  flex-wrap: wrap;
  align-items: center;
  justify-content: space-between;
  gap: 0.75rem 2rem;
}

.headline hgroup {
  flex: 1 1 22rem;
}

.workbench {
  display: grid;
  grid-template-columns: minmax(0, 1fr) 19rem;
  gap: 1rem;
}

@media (width < 60rem) {
  .workbench {
    grid-template-columns: minmax(0, 1fr);
  }
}
