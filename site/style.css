@import "stet/look";

/* The red of a woolshed's iron walls, on the cream of a fleece. */
@palette { color: #9c3320; gray: warm }

:root {
  --background: light-dark(#faf6ee, #191512);
  --font-size: 1rem;
  --font-heading: Rockwell, "Roboto Slab", Georgia, "DejaVu Serif", serif;
  --radius: 10px;
}

h1, h2, h3 { font-family: var(--font-heading); overflow-wrap: anywhere }
.card > *, .card h2 { margin-block: 0 }
.alert { max-width: none }
dialog:has(.fields) { width: 32rem }
[role=tablist] { flex-wrap: wrap; row-gap: 0 }
[role=combobox] { width: 100% }
.brand { font-family: var(--font-heading); font-size: 1.2rem }
.empty { --sheep-size: 4.5rem }
.cards { display: grid; width: 100%; max-width: none; align-items: stretch; grid-template-columns: repeat(auto-fill, minmax(min(100%, 19rem), 1fr)); gap: 1rem }
.fields { display: grid; grid-template-columns: repeat(auto-fit, minmax(7rem, 1fr)); align-items: end; gap: .75rem }

@media print { .screen-only, .shell > header { display: none } }

.sign-in { width: 100%; max-width: 24rem; margin-inline: auto }
.signed-out { visibility: hidden }
.sign-in-again { width: 26rem; border: 0; background: none; box-shadow: none }
.sign-in-again[open] { display: grid; gap: 1rem }
.sign-in-again > .row { order: -1 }
.sign-in-again::backdrop { background: var(--background) }
fieldset[name=code] { display: contents }

/* Each part of a score has one color, wherever it's shown. */
.time { --part: light-dark(#2f6690, #6fa8d6) }
.board { --part: light-dark(#c98612, #e6ae45) }
.pen { --part: light-dark(#55803c, #8fbb72) }
.part { padding-inline-start: 1rem; border-inline-start: 4px solid var(--part) }

/* A pen's number looks like the ear tag that it might be written on. */
.pen-tag {
  padding: .1em .5em;
  border-radius: .7em .7em .2em .2em;
  background: #f4d35e;
  color: #33261f;
  font-weight: 700;
  font-variant-numeric: tabular-nums;
  white-space: nowrap;
}

/* Officials work on phones in a busy shed, so their controls are large. */
.mark { align-content: start; gap: .6rem; width: 100%; padding: 1rem }
.mark hgroup { display: flex; flex-wrap: wrap; align-items: baseline; gap: 0 .6rem }
.mark hgroup > * { margin: 0 }
.mark h3 { font-size: 1.15rem }
.mark button { min-height: 2.75rem; touch-action: manipulation }
.mark input { height: 3.25rem; font-size: 1.5rem; font-variant-numeric: tabular-nums; text-align: center }
.mark .status { flex: 1; margin: 0; font-size: .9rem; white-space: normal }

/* The first three places get a show's red, blue and yellow. */
.rosette {
  --ribbon: #6f625a;
  display: grid;
  flex: none;
  place-items: center;
  width: 4.5rem;
  height: 4.5rem;
  border-radius: 50%;
  outline: 2px dashed #fffaf0aa;
  outline-offset: -7px;
  background: var(--ribbon);
  color: #fffaf0;
  font: 700 1.1rem var(--font-heading);
  print-color-adjust: exact;
}
.rosette[data-place="1"] { --ribbon: #b02a1e }
.rosette[data-place="2"] { --ribbon: #27548f }
.rosette[data-place="3"] { --ribbon: #e9b925; color: #33261f }
