.progress strong { font: 700 1.75rem var(--font-heading) }
progress { width: 100%; height: .5rem }
progress::-webkit-progress-value { background: var(--part) }
progress::-moz-progress-bar { background: var(--part) }
