.shearer { display: grid; grid-template-columns: 3.7rem minmax(0, 1fr); align-items: center; gap: .35rem .25rem; width: 100%; text-align: start; white-space: normal }
.shearer a { color: inherit; font-weight: 700; overflow-wrap: anywhere }
.shearer .pen-tag { font-size: .75rem }
.place { grid-row: span 2; font: 700 1.1rem var(--font-heading) }
small { display: block; color: var(--muted-foreground) }
strong { font-size: 1.15rem }
.standings :global(th:first-child) { text-align: start }
@media (min-width: 48rem) { .standings :global(td) { padding-block: .7rem } }
.standings :global(td:is(.time, .board, .pen)) span { color: light-dark(color-mix(in srgb, var(--part) 75%, black), var(--part)); font-weight: 600 }
@media print { .standings { zoom: .62 } }
