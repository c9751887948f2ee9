.role-card {
  display: flex;
  align-items: center;
  gap: 0.5rem;
}

.role-card > :global(.role),
.player {
  flex: none;
  max-width: 45%;
}

.role-card > :global(small) {
  line-height: 1.2;
}

.player {
  margin-left: auto;
}
