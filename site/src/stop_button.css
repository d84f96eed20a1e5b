.stop { display: grid; justify-items: center; gap: .1rem; height: auto; padding: .8rem .5rem }
/* The browser would take two fingers for a pinch, or a waiting one for selecting text. */
.stop { touch-action: pan-x pan-y; -webkit-user-select: none; user-select: none }
.stop strong { font-size: 1.2rem }
.stop span { max-width: 100%; overflow: hidden; text-overflow: ellipsis }
