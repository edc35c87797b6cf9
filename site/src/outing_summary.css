.outing { display: flex; align-items: start; gap: 1.1rem; min-width: 0 }
.words { display: grid; gap: 0.35rem; min-width: 0; overflow-wrap: anywhere; font-weight: 400 }
.words > * { margin: 0 }

.facts { display: flex; flex-wrap: wrap; gap: 0.2rem 1.1rem; color: var(--muted-foreground); font-size: 1rem }
.facts span { display: inline-flex; align-items: center; gap: 0.35rem }

.picture {
  --hue: 80;
  display: grid;
  flex: none;
  place-items: center;
  width: 4rem;
  height: 4rem;
  border-radius: 1rem;
  background: oklch(0.93 0.055 var(--hue));
  color: oklch(0.43 0.12 var(--hue));
}
.picture :global(svg) { width: 55%; height: 55%; stroke-width: 1.6 }

.kind-garden { --hue: 355 }
.kind-museum { --hue: 275 }
.kind-show { --hue: 315 }
.kind-meal { --hue: 55 }
.kind-nature { --hue: 145 }
.kind-water { --hue: 225 }
.kind-shopping { --hue: 105 }

@media screen and (prefers-color-scheme: dark) {
  .picture { background: oklch(0.33 0.06 var(--hue)); color: oklch(0.85 0.1 var(--hue)) }
}

@media (width < 40rem) {
  .outing { gap: 0.75rem }
  .picture { width: 2.75rem; height: 2.75rem; border-radius: 0.75rem }
}
