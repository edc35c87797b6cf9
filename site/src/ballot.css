.standing {
  display: flex;
  flex-wrap: wrap;
  align-items: center;
  justify-content: space-between;
  gap: 0.5rem 1rem;
  min-height: 4.5rem;
  padding: 0.6rem 1.25rem;
  border-radius: var(--radius);
  background: var(--secondary);
}
.standing button { min-height: 2.75rem; border: 1px solid var(--input); background: var(--card) }
.standing p { margin: 0; display: flex; align-items: center; gap: 0.6rem }
.standing :global(svg) { flex: none; width: 1.75rem; height: 1.75rem }

/* On a long ballot, this stays in view as the member ticks. */
.voted {
  position: sticky;
  bottom: 0.5rem;
  min-height: 3.5rem;
  background: var(--primary);
  color: var(--primary-foreground);
  box-shadow: 0 0.25rem 1rem #0005;
}

/* The navigation is along the bottom here. */
@media (width <= 48rem) {
  .voted { bottom: 3.9rem; min-height: 0; padding: 0.5rem 0.8rem; font-size: 1rem }
}
