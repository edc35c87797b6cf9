.booking :global(input) { max-width: 8rem }
ol { padding-inline-start: 3em; list-style: decimal }
li { margin: 0; padding-block: 0.4rem; border-top: 1px solid var(--border); overflow-wrap: anywhere; break-inside: avoid }

@media print {
  .not-printed { display: none }
  .columns, .passengers { display: block }
  .passengers { padding: 0; border: 0; background: none; box-shadow: none; break-inside: auto }
  .passengers p { margin-block: 0.75rem }
}
