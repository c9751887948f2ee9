.scene-row {
  display: flex;
  flex: 1;
  align-items: center;
  gap: 0.9rem;
  min-width: 0;
}

.length {
  flex: none;
  width: 3.4rem;
  color: var(--muted-foreground);
  font-variant-numeric: tabular-nums;
  text-align: right;
}

.about {
  display: grid;
  flex: 1;
  overflow-wrap: anywhere;
}

.about small {
  color: var(--muted-foreground);
}
