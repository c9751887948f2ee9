.date-row {
  display: flex;
  align-items: center;
}

.step {
  flex: none;
}

.dates {
  flex: 1;
  min-width: 0;
  gap: 0.5rem;
  border: 0;
  box-shadow: none;
  padding: 2px;
  overflow-x: auto;
}

.dates :global([role="tab"]) {
  flex: none;
  height: auto;
  padding: 0.45rem 1rem;
  border: 1px solid var(--border);
  border-radius: 0.6rem;
  background: none;
  box-shadow: none;
}

.dates :global([role="tab"][aria-selected="true"]) {
  border-color: var(--primary-text);
  background: var(--card);
  box-shadow: inset 0 0 0 1px var(--primary-text);
}

.date-panel {
  display: grid;
  grid-template-columns: minmax(0, 1fr);
  gap: 1.25rem;
  margin: 0;
  padding: 0;
}

.ticket {
  display: grid;
  justify-items: start;
  line-height: 1.35;
  /* This clears the page's header, and shows the edge of the next dates. */
  scroll-margin: 4rem 2.5rem 2.5rem;
}

.ticket b {
  color: var(--foreground);
}

.ticket .status {
  font-size: 0.8rem;
}

/* Where there's room, the dates wrap, and scroll down after three rows and a bit. A phone keeps one
   row, even on its side. */
@media (min-width: 48rem) and (min-height: 32rem) {
  .dates {
    flex-wrap: wrap;
    max-height: 13.25rem;
    overflow-y: auto;
    scrollbar-width: thin;
  }

  .step {
    display: none;
  }
}

@media print {
  .date-row {
    display: none;
  }
}
