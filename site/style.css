@import "stet/look";

/* The build works out the page's colors from this one. */
@palette { color: #0b6aa8 }

.sign-in { width: 100%; max-width: 24rem; margin-inline: auto }
.signed-out { visibility: hidden }
.sign-in-again { width: 26rem; border: 0; background: none; box-shadow: none }
.sign-in-again[open] { display: grid; gap: 1rem }
.sign-in-again > .row { order: -1 }
.sign-in-again::backdrop { background: var(--background) }
fieldset[name=code] { display: contents }

.masthead { --background: #0c2740; --popover: #12324f; --secondary: #1b4166; --accent: #1b4166; --border: #1b4166; --muted-foreground: #b4c7d9; background: var(--background) }
.alert { max-width: none }

/* Forms */
.field { display: grid; gap: 0.3rem; align-content: start }
.field-row { display: grid; grid-auto-flow: column; grid-auto-columns: minmax(0, 1fr); gap: 1rem }
fieldset.bare { min-width: 0; margin: 0; padding: 0; border: 0 }
.hint { margin-top: -0.6rem }
input.short { max-width: 15rem }
.short-form { max-width: 28rem }
.question-form { max-width: 44rem }
.figures input { font-size: 1.5rem; font-weight: 600; height: auto; padding-block: 0.4rem }

/* Layout and text */
.with-aside { display: grid; grid-template-columns: minmax(0, 1fr) 19rem; gap: 1.5rem; align-items: start }
.aside-first > aside { order: 1 }
.shortcuts-list { display: grid; gap: 0.6rem; list-style: none; margin: 0; padding: 0 }
.shortcuts-list button { text-align: start; white-space: normal }
.eyebrow { font-size: 0.75rem; font-weight: 600; letter-spacing: 0.06em; text-transform: uppercase; color: var(--primary-text) }
.remark { white-space: pre-line; overflow-wrap: anywhere }
.facts { display: flex; flex-wrap: wrap; gap: 0.75rem 2.5rem; padding-bottom: 0.5rem }
.facts dt { font-size: 0.8rem; color: var(--muted-foreground) }
.facts dd { margin: 0; font-weight: 550 }
.list.compact > li { padding-block: 0.4rem; min-height: 0; align-items: center }

@media (width < 56rem) {
  .with-aside { grid-template-columns: minmax(0, 1fr) }
  .aside-first > aside { order: 0 }
}

/* Charts. Blue is always width, and orange is always a miss. */
:root {
  --width-color: light-dark(#2b83c2, #5aaae6);
  --miss-color: light-dark(#d9620f, #f59a52);
}

.axis { position: relative; height: 1.25rem; font-size: 0.75rem; color: var(--muted-foreground); font-variant-numeric: tabular-nums }
.axis > span { position: absolute; translate: -50% }

/* The slider's thumbs point at their values with their inner edges, so the rest is inset by one. */
.quote { margin: 0 }
.quote + .advice { margin-top: -0.75rem }
.range-picker { display: grid; gap: 0.25rem }
.range-picker > :is(.cost-curve, .axis) { margin-inline: 16px }
.cost-curve { position: relative; display: grid; place-items: center; height: 8rem; overflow: hidden; border-radius: var(--radius); background: var(--muted); text-align: center }
.cost-curve > svg { position: absolute; inset: 0; width: 100%; height: 100% }
.cost-curve > small { position: absolute; inset: 0.35rem auto auto 0.6rem; color: var(--muted-foreground) }
.cost-curve .ground { fill: light-dark(#fde6d2, #46301f) }
.cost-curve .inside { fill: light-dark(#c4e1f6, #23455f) }
.cost-curve polyline { fill: none; stroke: var(--foreground); stroke-width: 2; stroke-linejoin: round; vector-effect: non-scaling-stroke }

/* The stacked ranges */
.range-chart { margin: 0 }
.range-chart ol { list-style: none; margin: 0; padding: 0 }
.chart-row { display: grid; grid-template: "who track cost" / var(--name-width, 11rem) minmax(0, 1fr) var(--cost-width, 7.5rem); column-gap: 1rem; padding-inline: 0.75rem; border-radius: var(--radius) }
.chart-row.yours { background: var(--selected) }
.chart-row > .who { grid-area: who }
.chart-row > :is(.track, .axis) { grid-area: track }
.chart-row > .cost { grid-area: cost; text-align: end; font-variant-numeric: tabular-nums }
.chart-row > :is(.who, .cost) { display: grid; align-content: center; padding-block: 0.3rem; line-height: 1.3 }
.chart-row small { color: var(--muted-foreground) }
.chart-row .name { display: flex; align-items: center; gap: 0.35rem; min-width: 0; font-weight: 550 }
.chart-row .name > span { overflow: hidden; text-overflow: ellipsis; white-space: nowrap }
.chart-row .cost strong { font-size: 1.05rem }
.chart-head > .track { min-height: 0 }
.chart-head > .track:has(.reading-flag) { height: 1.7rem }
.chart-foot { margin-top: 0.25rem }
.best { flex: none; color: var(--warning-mark) }

.track { position: relative; min-height: 1.75rem; print-color-adjust: exact }
.track > i { position: absolute; inset-block: 0 }
.track > .rule { border-left: 1px solid var(--border) }
.track > .bar { height: 0.9rem; min-width: 3px; margin-block: auto; border-radius: 3px; background: var(--width-color) }
.track > .miss { height: 0; margin-block: auto; border-top: 3px dotted var(--miss-color) }
.track > .reading { width: 2px; margin-left: -1px; background: var(--foreground) }
.reading-flag { position: absolute; bottom: 0; translate: -50%; padding: 0.15rem 0.55rem; border-radius: 1rem; background: var(--foreground); color: var(--background); white-space: nowrap }

.reading-form { display: flex; flex-wrap: wrap; align-items: start; gap: 0.75rem }
.reading-form > button { margin-top: 1.65rem }
.reading-log ul { list-style: none; margin: 0; padding: 0; font-size: 0.85rem; color: var(--muted-foreground) }

@media (width < 44rem) {
  .chart-row { grid-template: "who cost" "track track" / minmax(0, 1fr) auto }
  .chart-head > .cost { display: none }
  li.chart-row { padding-bottom: 0.4rem; border-top: 1px solid var(--border); border-radius: 0 }
  .reading-form { display: grid; justify-content: stretch }
  .reading-form > button { margin-top: 0 }
}

/* The first screen */
.roomy { --gap: 1.25rem }
.roomy > * { --gap: 0.75rem }
.question-cards { display: grid; gap: 0.75rem; list-style: none; margin: 0; padding: 0 }
.question-cards:empty { display: none }
.question-card { position: relative; display: flex; flex-wrap: wrap; align-items: center; gap: 0.5rem 1rem }
.question-card > div { flex: 1 1 16rem; display: grid; gap: 0.15rem; min-width: 0 }
.question-card:hover { border-color: var(--ring) }
.question-card.needs-you { border-color: var(--ring); background: var(--selected) }
.question-card h2 a { color: inherit; text-decoration: none }
.question-card h2 a::after { content: ""; position: absolute; inset: 0 }
.next-step { display: inline-flex; align-items: center; gap: 0.35rem; font-weight: 600; color: var(--primary-text) }
.leaders .yours { font-weight: 600; color: var(--primary-text) }
.contest-rules { display: grid; gap: 0.5rem; list-style: none; margin: 0; padding: 0 }
.contest-rules li { display: flex; align-items: baseline; gap: 0.2rem }

/* Standings */
tr:has(.person.yours) { --row-background: var(--selected) }
.person { display: inline-flex; align-items: center; gap: 0.6rem; font-weight: 550 }
.place { display: inline-grid; grid-template-columns: auto 1.6rem; align-items: baseline; gap: 0.4rem; text-align: start; font-weight: 650 }
.place small { font-size: 0.7rem }
@media (width >= 56rem) { .paid-for { width: 36% } .drawn { width: 26% } }
.standings .rank { flex: none }
.standings .forecaster { flex: 1 1 0; min-width: 0; text-align: start; white-space: normal }
.breakdown { position: relative; z-index: 1; display: flex; min-width: 8rem; height: 0.9rem; print-color-adjust: exact }
.for-width { background: var(--width-color) }
.for-misses { background: var(--miss-color) }
.for-skips { background: repeating-linear-gradient(135deg, var(--input) 0 2px, var(--border) 2px 5px) }
.legend { display: flex; justify-content: end; max-width: none; gap: 1.25rem; font-size: 0.85rem; color: var(--muted-foreground) }
:is(.legend, .contest-rules) i { flex: none; display: inline-block; width: 0.75rem; height: 0.75rem; margin-inline-end: 0.4rem; border-radius: 2px; vertical-align: -1px }
.season-picker { width: auto; max-width: 16rem }
.winners { display: flex; align-items: center; gap: 0.75rem; max-width: none; padding: 1rem 1.25rem; border-radius: var(--radius); background: var(--warning-soft); font-size: 1.15rem; font-weight: 600 }

.race { display: grid; grid-template: "lines names" "axis ." / minmax(0, 1fr) fit-content(30%); gap: 0.25rem 0.5rem; margin: 0 0 0 0.75rem }
.race > svg { grid-area: lines; width: 100%; height: 0; min-height: 100% }
.race > .axis { grid-area: axis }
.race > ol { grid-area: names; list-style: none; margin: 0; padding: 0 }
.race li { overflow: hidden; line-height: 2rem; text-overflow: ellipsis; white-space: nowrap; cursor: default }
.race li.yours { font-weight: 600; color: var(--primary-text) }
.race :is(line, polyline) { fill: none; stroke-linejoin: round; vector-effect: non-scaling-stroke }
.race line { stroke: var(--border) }
.race polyline { stroke: var(--input); stroke-width: 1.5; opacity: 0.6 }
.race polyline.yours { stroke: var(--width-color); stroke-width: 3.5; opacity: 1 }
.race polyline.pointed-at { stroke: var(--foreground); stroke-width: 3.5; opacity: 1 }

/* A player's record, in which the readings line up */
.drawn .track { min-width: 8rem }
.drawn .rule { display: none }

/* The visitor's screen, under a few isobars */
body:has(.welcome) {
  min-height: 100dvh;
  background:
    radial-gradient(circle at 88% 4%, transparent, var(--background) 75%),
    repeating-radial-gradient(circle at 88% 4%, transparent 0 46px, color-mix(in srgb, var(--width-color) 45%, transparent) 47px, transparent 48.5px),
    var(--selected);
}
.welcome { display: grid; grid-template: "title title" auto "example form" 1fr / minmax(0, 1fr) 22rem; align-items: start; gap: 2rem 1.5rem; max-width: 68rem; margin-inline: auto; padding: clamp(1.5rem, 9vh, 6rem) 1rem 2rem }
.welcome > hgroup { grid-area: title; display: grid; gap: 0.5rem }
.welcome > .sign-in { grid-area: form }
.welcome > .example { grid-area: example }
.welcome h1 { font-size: clamp(2rem, 5vw, 3.25rem); line-height: 1.1 }
.welcome h1 + p { font-size: 1.15rem }
.welcome .eyebrow { display: flex; align-items: center; gap: 0.5rem }
.welcome .chart-row { --name-width: 6.5rem; --cost-width: 5.5rem }

@media (width < 56rem) {
  .welcome { grid-template: "title" "form" "example" / minmax(0, 1fr) }
  .welcome > .sign-in { max-width: none }
}
