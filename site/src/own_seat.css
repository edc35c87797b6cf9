.own-seat { --gap: 0.4rem; padding: 1rem; border: 2px solid var(--border); border-radius: var(--radius) }
.own-seat p { margin: 0; max-width: none }
.own-seat strong { font-size: 1.2em }
.seated { border-color: var(--primary); background: var(--selected) }
.row { --gap: 0.75rem; margin-top: 0.5rem }

/* A link brings this to the middle of the window, well clear of the header. */
.own-seat { scroll-margin-top: 30vh }

@media (width < 40rem) {
  button { flex: 1 1 100%; white-space: normal }
}
