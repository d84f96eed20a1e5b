svg { display: block; width: 100% }
text { fill: var(--muted-foreground); font-size: 12px; text-anchor: middle; dominant-baseline: central }
.grid { stroke: var(--border) }
.best-total { stroke: var(--primary-text); stroke-width: 1.5; stroke-dasharray: 5 4 }
circle { fill: #6f625a; stroke: var(--card) }
[data-place="1"] circle { fill: #b02a1e }
.dot text { fill: #fffaf0; font-weight: 700; cursor: default }
