.past-ballot { display: grid; gap: 0.5rem; font-size: 1rem }
.past-ballot > * { margin: 0 }
ul { display: flex; flex-wrap: wrap; gap: 0.5rem; padding: 0; list-style: none }
li {
  display: flex;
  align-items: center;
  gap: 0.35rem;
  margin: 0;
  padding: 0.2rem 0.8rem;
  border: 1px solid var(--border);
  border-radius: 1rem;
  overflow-wrap: anywhere;
}
.ticked { border-color: var(--primary); background: var(--selected); font-weight: 600 }
