.standing {
  display: flex;
  flex-wrap: wrap;
  align-items: center;
  justify-content: space-between;
  gap: 0.5rem 1rem;
  min-height: 4.5rem;
  padding: 0.6rem 1.25rem;
  border-radius: var(--radius);
  background: var(--secondary);
}
.standing p { display: flex; align-items: center; gap: 0.6rem }
.standing :global(svg) { flex: none; width: 1.75rem; height: 1.75rem }
.voted { background: var(--success-soft); color: var(--success) }
