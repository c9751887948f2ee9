.dates {
  gap: 0.5rem;
  border: 0;
  box-shadow: none;
  padding: 2px;
  overflow-x: auto;
}

.dates :global([role="tab"]) {
  flex: none;
  height: auto;
  padding: 0.45rem 1rem;
  border: 1px solid var(--border);
  border-radius: 0.6rem;
  background: none;
  box-shadow: none;
}

.dates :global([role="tab"][aria-selected="true"]) {
  border-color: var(--primary-text);
  background: var(--card);
  box-shadow: inset 0 0 0 1px var(--primary-text);
}

.date-panel {
  display: grid;
  grid-template-columns: minmax(0, 1fr);
  gap: 1.25rem;
  margin: 0;
  padding: 0;
}

.ticket {
  display: grid;
  justify-items: start;
  line-height: 1.35;
}

.ticket b {
  color: var(--foreground);
}

.ticket .status {
  font-size: 0.8rem;
}

@media print {
  .dates {
    display: none;
  }
}
