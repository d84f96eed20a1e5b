.sheep { --hide: light-dark(#33261f, #8a7566); width: var(--sheep-size, 2.25rem); height: auto }
.hide { fill: var(--hide) }
.fleece { fill: #fffaf0 }
.legs { stroke: var(--hide); stroke-width: 3; stroke-linecap: round }
