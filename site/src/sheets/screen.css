.sheets {
  display: grid;
  grid-template-columns: repeat(auto-fill, minmax(min(18.5rem, 100%), 1fr));
  gap: 1rem;
}

.paper {
  padding: 0.9rem 1rem 1rem;
  border: 1px solid var(--border);
  border-top: 5px solid var(--primary);
  border-radius: 0.3rem;
  background: var(--card);
  box-shadow: 0 2px 8px #0000000d;
}

.paper:has(.news) {
  border-top-color: var(--danfo);
}

.paper header {
  display: flex;
  align-items: start;
  justify-content: space-between;
}

h2 {
  font-size: 1.6rem;
}

.roles,
.occasion {
  font-size: 0.85rem;
}

.occasion {
  display: none;
}

.news {
  margin-top: 0.6rem;
  padding: 0.4rem 0.6rem;
  border-radius: 0.3rem;
  background: #f6bd2b38;
  font-weight: 600;
}

ol {
  margin: 0.7rem 0 0;
  padding: 0;
  list-style: none;
}

li {
  display: grid;
  grid-template-columns: 2.9rem minmax(0, 1fr);
  margin: 0;
  padding: 0.3rem 0.5rem;
  border-top: 1px solid var(--border);
  border-left: 4px solid transparent;
  line-height: 1.3;
  overflow-wrap: anywhere;
}

time {
  font-variant-numeric: tabular-nums;
}

li small {
  display: block;
  color: var(--muted-foreground);
}

li b {
  font-style: italic;
  font-weight: 400;
}

li[data-kind$="scene"] {
  border-left-color: var(--primary);
}

li[data-kind="covered_scene"] {
  border-left-color: var(--danfo);
}

li[data-kind$="scene"] :is(b, time) {
  font-style: normal;
  font-weight: 700;
}

li[data-kind="quick_change"] :is(b, time) {
  color: var(--destructive);
  font-weight: 700;
}

li[data-kind="hold"] {
  border-left-color: #2f9c80;
}

li[data-kind="hold"] :is(b, time) {
  font-weight: 700;
}

/* On paper the sheets are two to a row, with lines to cut along. */
@media print {
  .screen-head,
  .paper button {
    display: none;
  }

  .sheets {
    grid-template-columns: 1fr 1fr;
  }

  .paper {
    border: 1px dashed #777;
    box-shadow: none;
    break-inside: avoid;
  }

  .occasion {
    display: block;
  }
}
