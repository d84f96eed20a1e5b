.heats { gap: 1.5rem }
.heat h3 { margin-block: 0 .5rem }
.heat :global(tr:has(.mine)) { --row-background: color-mix(in srgb, #f4d35e 30%, var(--background)) }
.starter { row-gap: 0; padding-block: .25rem; overflow-wrap: anywhere }

/* Not every browser keeps a grid's items whole on paper, but none splits an inline block that fits on a page. */
@media print {
  .heats { display: block; orphans: 1; widows: 1 }
  .heat { display: inline-block; width: 50%; padding: 0 1rem 1rem 0; vertical-align: top; break-inside: avoid }
  .heat.long-names { width: 100%; zoom: .75 }
  .heat :global(td) { height: auto; padding-block: 0 }
}
