.to-gain { display: grid; gap: .25rem; border-color: transparent; background: color-mix(in srgb, var(--primary) 11%, var(--card)) }
.to-gain strong { color: var(--primary-text); font: 700 clamp(1.6rem, 5vw, 2.75rem)/1.2 var(--font-heading) }
.duels { display: grid; grid-template-columns: repeat(auto-fill, minmax(min(100%, 26rem), 1fr)); gap: 1rem }
dl { display: grid; grid-template-columns: 1fr auto; gap: .4rem 1rem }
dt { margin: 0; color: var(--muted-foreground) }
dd { margin: 0; font-weight: 600; font-variant-numeric: tabular-nums; text-align: end }
