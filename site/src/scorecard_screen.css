.heading { --bar-height: 1rem; display: flex; flex-wrap: wrap; align-items: center; gap: 1.25rem }
.who { display: grid; flex: 1 1 9rem; gap: .35rem }
.who h2 { font-size: clamp(1.5rem, 4vw, 2.25rem) }
.bar { flex-basis: 100% }
.grand-total strong { font: 700 2.5rem/1 var(--font-heading) }
.part { margin-block: .5rem }
.part strong { font: 700 1.75rem var(--font-heading) }
