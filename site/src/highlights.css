.podium { grid-template-columns: repeat(auto-fit, minmax(13.5rem, 1fr)) }
.podium article { display: flex; align-items: center; gap: 1rem }
.podium h2 { font-size: 1.35rem }
.story { display: flex; flex-wrap: wrap; align-items: center; gap: 1.5rem 2rem; break-inside: avoid }
.story > .card { flex: 3 1 24rem }
.story > .stack { flex: 2 1 16rem }
.best p { font: 1.35rem var(--font-heading) }
