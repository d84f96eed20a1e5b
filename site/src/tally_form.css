.tally { display: grid; grid-template-columns: 3.25rem minmax(0, 1fr) minmax(0, 1.3fr); gap: .5rem }
.tally button { height: 3.25rem; padding-inline: 0; font-size: 1.1rem }
