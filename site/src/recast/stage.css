.stage {
  container: stage / inline-size;
  display: grid;
  grid-template: auto 1fr / minmax(0, 1fr);
  min-height: 29rem;
  padding: 0.75rem 1.1rem;
  overflow: clip;
  border-radius: 1rem;
  outline: none;
  background: radial-gradient(ellipse at 35% 50%, #283070, var(--night) 70%);
  color: var(--foreground);
  --muted-foreground: #b4b9df;
}

header {
  display: flex;
  flex-wrap: wrap;
  align-items: center;
  gap: 0.4rem;
  scroll-margin-top: 5rem;
}

.finder {
  flex: 0 1 14rem;
  margin-left: auto;
}

.finder :global(input) {
  width: 100%;
  background: #ffffff10;
}

@container stage (width < 30rem) {
  .finder {
    flex-basis: 100%;
  }
}
