.reading { display: grid; grid-template-columns: repeat(3, minmax(0, 1fr)); gap: .5rem }

/* Stop takes up no room, so that the next shearer's doesn't move when one is pressed. */
.mark { position: relative }
.mark hgroup { flex-direction: column; min-height: 3.75rem; padding-inline-end: 7rem }
.mark .stop { position: absolute; inset-block-start: 1rem; inset-inline-end: 1rem; width: 6.5rem; height: 3.75rem; font-size: 1.25rem }
