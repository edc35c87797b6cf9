/* The three figures read as a sum: earned − spent = saved up. */
.sum { display: grid; grid-template-columns: repeat(3, minmax(0, 1fr)); gap: 3rem }
.sum > div { position: relative; text-align: center }
.sum dt { color: var(--muted-foreground) }
.sum dd { margin: 0; font: 700 2.75rem/1.15 var(--font-heading) }
.sum > div::before { position: absolute; inset: 0 100% 0 auto; display: grid; place-items: center; width: 3rem; font-size: 1.75rem }
.minus::before { content: "−" }
.equals::before { content: "=" }
.equals { background: var(--gold-soft); border-color: var(--gold) }

.chart { display: flex; gap: 0.75rem; font-size: 1rem; text-align: center }
.column { flex: 1; min-width: 0; max-width: 5rem }
.plot { display: flex; align-items: end; height: 9rem; margin-top: 1.75rem; border-bottom: 2px solid var(--gold-edge) }
.bar { position: relative; width: 100%; border-radius: 0.4rem 0.4rem 0 0; background: var(--gold) }
.bar span { position: absolute; inset: auto 0 100%; font-weight: 600 }
.label { display: block; width: min-content; margin-inline: auto; color: var(--muted-foreground) }

@media (width < 40rem) {
  .sum { gap: 1.5rem }
  .sum > div { padding: 0.75rem 0.25rem }
  .sum > div::before { width: 1.5rem; font-size: 1.25rem }
  .sum dt { font-size: 1rem }
  .sum dd { font-size: 1.6rem }

  /* A phone has room for the last six bars. */
  .chart { gap: 0.4rem }
  .column:nth-last-child(n + 7) { display: none }
}
