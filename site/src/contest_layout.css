.contest-nav { display: flex; flex-wrap: wrap; gap: 0 clamp(.9rem, 3vw, 1.75rem); border-bottom: 1px solid var(--border) }
.contest-nav a {
  padding-block: .6rem;
  border-bottom: 3px solid transparent;
  color: var(--muted-foreground);
  font-weight: 600;
  text-decoration: none;
  white-space: nowrap;
}
@media print { .contest-nav, .rounds { display: none } }
.contest-nav a:is(:hover, [aria-current]) { color: var(--foreground) }
.contest-nav a[aria-current] { border-color: var(--primary) }
.rounds { gap: .25rem 1.25rem; overflow-wrap: anywhere }
