fieldset {
  display: grid;
  grid-template-columns: minmax(0, 1fr);
  gap: 0.75rem;
  min-width: 0;
  padding: 0.5rem 0.75rem 0.75rem;
  border: 1px solid var(--border);
  border-radius: var(--radius);
}

legend {
  margin: 0;
  padding-inline: 0.3rem;
}

.named {
  display: grid;
  grid-template-columns: minmax(0, 1fr) auto;
  align-items: end;
  gap: 0.5rem;
}

fieldset :global(div.pair) {
  grid-template-columns: repeat(auto-fit, minmax(8rem, 1fr));
}
