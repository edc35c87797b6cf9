.welcome { display: grid; gap: 2rem; max-width: 66rem; margin-inline: auto; padding: 2rem 1.25rem }
hgroup :global(svg) { width: 3.5rem; height: 3.5rem; color: var(--primary-text); stroke-width: 1.5 }
h1 { font-size: clamp(2.25rem, 6vw, 3.5rem); color: var(--primary-text) }
hgroup p { font-size: 1.25rem }

@media (width >= 56rem) {
  .welcome { grid-template-columns: 1fr 26rem; gap: 1.5rem 5rem; align-content: center; min-height: 100dvh }
  .door { grid-area: 1 / 2 / 3; align-self: center }
}
