label { font-size: 1em }
input { max-width: 28rem }

.year { display: grid; grid-template-columns: repeat(6, minmax(0, 1fr)); gap: 0.6rem; padding: 0; list-style: none }
.year li {
  display: grid;
  justify-items: center;
  align-content: start;
  gap: 0.2rem;
  margin: 0;
  padding: 0.6rem 0.2rem;
  border: 1px solid var(--border);
  border-radius: var(--radius);
  text-align: center;
}
.year .turn { border-color: var(--gold); background: var(--gold-soft) }

@media (width < 48rem) {
  .year { grid-template-columns: repeat(3, minmax(0, 1fr)); font-size: 1rem }
  .score { font-size: 0.875rem }
}
