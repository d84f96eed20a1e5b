/* On a phone each row is a card, and the name takes the rest of the place's line, however long it is. */
.overall :global(td.overall-place) { flex: 0 0 3.75rem; align-self: baseline }
.overall :global(td.overall-name) { flex: 1 1 calc(100% - 6rem); align-self: baseline; min-width: 0 }
