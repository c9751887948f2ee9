button {
  display: inline-flex;
  align-items: center;
  width: auto;
  max-width: 100%;
  padding: 0;
  color: var(--foreground);
  font-weight: 600;
  overflow-wrap: anywhere;
  white-space: normal;
}

.role {
  padding: 0.05rem 0.55rem;
  border: 1px solid var(--input);
  border-radius: 0.4rem;
  font-family: var(--font-heading);
  font-size: 1.1em;
  line-height: 1.35;
}

.role:hover {
  border-color: var(--foreground);
}

.role.vacant {
  border: 1px dashed var(--destructive);
  color: var(--destructive);
}

.actor {
  gap: 0.45rem;
}

.actor :global(.avatar) {
  width: 1.7em;
  height: 1.7em;
  color-scheme: light;
  font-size: 0.9em;
}

.actor:hover .actor-name,
.scene:hover {
  text-decoration: underline;
}
