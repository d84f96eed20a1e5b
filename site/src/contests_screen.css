.contest-card { position: relative; display: grid; align-content: start; gap: .5rem }
h3 { font-size: 1.3rem }
h3 a { color: inherit; text-decoration: none }
h3 a::after { content: ""; position: absolute; inset: 0 }
.contest-card:hover { border-color: var(--primary) }
