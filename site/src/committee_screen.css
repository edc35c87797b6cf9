.on-ballot {
  display: grid;
  grid-template-columns: repeat(auto-fill, minmax(min(17rem, 100%), 1fr));
  gap: 0.75rem 1.5rem;
  padding: 1.25rem 0;
  border-block: 1px solid var(--border);
}
.on-ballot li { display: flex; align-items: center; gap: 0.9rem; margin: 0; overflow-wrap: anywhere }
