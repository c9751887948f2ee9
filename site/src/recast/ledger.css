.ledger {
  display: flex;
  flex-direction: column;
  gap: 0.75rem;
  padding: 0.9rem 1rem 1rem;
  border: 1px solid var(--border);
  border-radius: 1rem;
  outline: none;
  background: var(--card);
}

header {
  display: flex;
  align-items: center;
  justify-content: space-between;
  min-height: 1.9rem;
}

ol {
  margin: 0;
  padding: 0;
  counter-reset: move;
  list-style: none;
}

ol:empty {
  display: none;
}

/* Each move is a numbered link, with a line down to the next. */
li {
  display: grid;
  grid-template-columns: 1.4rem minmax(0, 1fr) auto;
  gap: 0.5rem;
  margin: 0;
  padding-bottom: 0.6rem;
  background: linear-gradient(var(--danfo) 0 0) calc(0.7rem - 1px) 0.3rem / 2px 100% no-repeat;
  font-size: 0.85rem;
  counter-increment: move;
}

li:last-child {
  padding-bottom: 0;
  background: none;
}

li::before {
  content: counter(move);
  height: 1.4rem;
  border-radius: 50%;
  background: var(--danfo);
  color: #1b1b22;
  font-size: 0.75rem;
  font-weight: 700;
  line-height: 1.4rem;
  text-align: center;
}

li :global(.avatar) {
  display: none;
}

.gives {
  margin-top: 0.2rem;
}

.to-fill {
  display: flex;
  flex-wrap: wrap;
  gap: 0.35rem;
}

.to-fill h3 {
  width: 100%;
}

.forecast {
  display: grid;
  gap: 0.5rem;
  margin-top: auto;
  padding: 0.75rem;
  border-radius: 0.6rem;
  background: var(--paper);
}

.forecast.stuck {
  background: var(--destructive-soft);
}
