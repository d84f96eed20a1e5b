.stopwatch {
  display: flex;
  flex-wrap: wrap;
  align-items: center;
  justify-content: space-between;
  gap: .5rem;
  min-height: 6.5rem;
  padding: .75rem clamp(1rem, 3vw, 2rem);
  border-radius: var(--radius);
  background: #2b211b;
  color: #fffaf0;
}
p { margin: 0; font: 1.5rem var(--font-heading) }
[role=timer] { font: 700 clamp(2.25rem, 9vw, 4rem)/1 var(--font-sans); font-variant-numeric: tabular-nums }
button { min-height: 3.25rem }
.stops { display: grid; flex-basis: 100%; grid-template-columns: repeat(auto-fit, minmax(8.5rem, 1fr)); gap: .6rem; margin-block: .4rem }
