.role-card {
  display: flex;
  flex-wrap: wrap;
  align-items: center;
  gap: 0.25rem 0.5rem;
}

.role-card > :global(.role),
.player {
  flex: none;
  max-width: 100%;
}

.role-card > :global(small) {
  flex: 1 1 4.5rem;
  line-height: 1.2;
}

.player {
  margin-left: auto;
}
