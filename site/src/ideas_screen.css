.ideas > li { flex-wrap: wrap; overflow-wrap: anywhere }
.ideas > li > div { flex-basis: 14rem }
.suggested { border-color: var(--gold) }
