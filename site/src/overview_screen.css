.progress strong { font: 700 1.75rem var(--font-heading) }
progress { --primary: var(--part); width: 100%; accent-color: var(--part) }
