@import "stet/look";

/* The build works out the page's colors from this one. */
@palette { color: #0b6aa8 }

.sign-in { width: 100%; max-width: 24rem; margin-inline: auto }
.signed-out { visibility: hidden }
.sign-in-again { width: 26rem; border: 0; background: none; box-shadow: none }
.sign-in-again[open] { display: grid; gap: 1rem }
.sign-in-again > .row { order: -1 }
.sign-in-again::backdrop { background: var(--background) }
fieldset[name=code] { display: contents }

/* Forms */
.field { display: grid; gap: 0.3rem; align-content: start }
.field-row { display: grid; grid-auto-flow: column; grid-auto-columns: minmax(0, 1fr); gap: 1rem }
.short-form { max-width: 28rem }
.question-form { max-width: 44rem }
.figures input { font-size: 1.5rem; font-weight: 600; height: auto; padding-block: 0.4rem }

/* Layout and text */
.with-aside { display: grid; grid-template-columns: minmax(0, 1fr) 19rem; gap: 1.5rem; align-items: start }
.eyebrow { font-size: 0.75rem; font-weight: 600; letter-spacing: 0.06em; text-transform: uppercase; color: var(--primary-text) }
.remark { white-space: pre-line; overflow-wrap: anywhere }
.facts { display: flex; flex-wrap: wrap; gap: 0.75rem 2.5rem }
.facts dt { font-size: 0.8rem; color: var(--muted-foreground) }
.facts dd { margin: 0; font-weight: 550 }
.list.compact > li { padding-block: 0.4rem; min-height: 0; align-items: center }

@media (width < 56rem) {
  .with-aside { grid-template-columns: minmax(0, 1fr) }
}

/* Charts. Blue is always width, and orange is always a miss. */
:root {
  --width-color: light-dark(#2b83c2, #5aaae6);
  --miss-color: light-dark(#d9620f, #f59a52);
}

.axis { position: relative; height: 1.25rem; font-size: 0.75rem; color: var(--muted-foreground); font-variant-numeric: tabular-nums }
.axis > span { position: absolute; translate: -50% }

/* The slider's thumbs point at their values with their inner edges, so the rest is inset by one. */
.quote { margin: 0 }
.quote + .advice { margin-top: -0.75rem }
.range-picker { display: grid; gap: 0.25rem }
.range-picker > :is(.cost-curve, .axis) { margin-inline: 16px }
.cost-curve { position: relative; display: grid; place-items: center; height: 8rem; overflow: hidden; border-radius: var(--radius); background: var(--muted); text-align: center }
.cost-curve > svg { position: absolute; inset: 0; width: 100%; height: 100% }
.cost-curve > small { position: absolute; inset: 0.35rem auto auto 0.6rem; color: var(--muted-foreground) }
.cost-curve .ground { fill: var(--miss-color); opacity: 0.14 }
.cost-curve .inside { fill: var(--width-color); opacity: 0.25 }
.cost-curve polyline { fill: none; stroke: var(--foreground); stroke-width: 2; stroke-linejoin: round; vector-effect: non-scaling-stroke }
