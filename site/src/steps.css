.steps {
  display: grid;
  grid-template-columns: repeat(auto-fit, minmax(min(20.5rem, 100%), 1fr));
  gap: 1.5rem;
  padding: 0.5rem 0;
  list-style: none;
}
li { display: flex; gap: 0.9rem; margin: 0 }
h2 { margin: 0 0 0.2rem; font-size: 1.2rem }
p { margin: 0 }

.mark {
  display: grid;
  flex: none;
  place-items: center;
  width: 3rem;
  height: 3rem;
  border-radius: 50%;
  background: var(--gold-soft);
  color: var(--gold-edge);
  box-shadow: inset 0 0 0 1px var(--gold);
}
.mark :global(svg) { width: 1.5rem; height: 1.5rem }
