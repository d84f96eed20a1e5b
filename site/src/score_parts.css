.points-bar { display: flex; gap: 2px; height: var(--bar-height, .55rem); print-color-adjust: exact }
i { border-radius: 3px; background: var(--part) }
.badge { height: auto; white-space: normal; background: color-mix(in srgb, var(--tone) 16%, transparent); color: light-dark(color-mix(in srgb, var(--tone) 70%, black), color-mix(in srgb, var(--tone) 50%, white)) }
.by-speed { --tone: #2f78b0 }
.by-neatness, .by-tie_break { --tone: #55903c }
.by-both { --tone: #8456a8 }
