.heats { gap: 1.5rem }
.heat h3 { margin-block: 0 .5rem }
.heat :global(tr:has(.mine)) { --row-background: color-mix(in srgb, #f4d35e 30%, var(--background)) }
.starter { row-gap: 0; padding-block: .25rem; overflow-wrap: anywhere }
