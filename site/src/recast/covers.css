.offer {
  display: flex;
  flex-wrap: wrap;
  align-items: center;
  gap: 0.3rem 0.6rem;
  font-size: 1.05rem;
}

.mark {
  display: inline-flex;
  flex: 1 1 4.5rem;
  line-height: 1.15;
  align-items: center;
  gap: 0.25rem;
  color: var(--muted-foreground);
  font-size: 0.82rem;
  font-weight: 600;
}

.mark[data-thread="bright"] {
  color: var(--danfo);
}

.mark[data-thread="faint"] {
  color: var(--destructive);
}

.mark :global(svg) {
  flex: none;
  fill: currentColor;
}

.choose {
  flex: none;
  margin-left: auto;
  border: 1px solid #6f77b8;
  background: none;
}

.choose:hover {
  background: #ffffff20;
}

.mark[data-thread="bright"] + .choose {
  border-color: var(--danfo);
  background: var(--danfo);
  color: #1b1b22;
}

.cost {
  font-size: 0.84rem;
  line-height: 1.6;
}
