.date-form {
  display: flex;
  flex-flow: row wrap;
  align-items: center;
  gap: 0.5rem 0.75rem;
  max-width: none;
  margin-top: 0.5rem;
  padding: 0.75rem 0 0.25rem;
  border-top: 1px solid #3a4180;
}

.date-form > :global(*) {
  align-self: center;
  margin: 0;
}

/* A long reason wraps, and doesn't push the buttons along. */
.date-form :global(.minutes) {
  width: min(18rem, 100%);
}

.date-form :global(input) {
  background: #ffffff10;
}
