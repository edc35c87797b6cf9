.result { --gap: 1rem }
.heading { justify-content: space-between }
h2 { font: 600 1rem var(--font-sans); color: var(--muted-foreground); letter-spacing: 0.04em; text-transform: uppercase }

.when { margin: 0; display: flex; align-items: baseline; gap: 0.4rem; font-weight: 600 }
.when :global(svg) { flex: none; translate: 0 0.15em }
.canceled :global(h3) { text-decoration: line-through; text-decoration-thickness: 1px }

.own-part { margin: 0; max-width: none; padding: 0.7rem 1rem; border-radius: var(--radius); background: var(--gold-soft) }
