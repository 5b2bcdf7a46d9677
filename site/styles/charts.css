/* Charts. Blue is always width, and orange is always a miss. */
:root {
  --width-color: light-dark(#2b83c2, #5aaae6);
  --miss-color: light-dark(#d9620f, #f59a52);
}

.axis {
  position: relative;
  height: 1.25rem;
  font-size: 0.75rem;
  color: var(--muted-foreground);
  font-variant-numeric: tabular-nums;
}
.axis > span { position: absolute; translate: -50% }

/* The slider's thumbs point at their values with their inner edges, so the rest is inset by one. */
.quote { margin: 0 }
.quote + .advice { margin-top: -0.75rem }
.range-picker { display: grid; gap: 0.25rem }
.range-picker > :is(small, .cost-curve, .axis) { margin-inline: 16px }
.cost-curve {
  position: relative;
  display: grid;
  place-items: center;
  height: 9rem;
  overflow: hidden;
  border-radius: var(--radius);
  background: var(--muted);
  text-align: center;
}
.cost-curve > svg { position: absolute; inset: 0; width: 100%; height: 100% }
/* The cost axis ends at 100 of the drawing's 120. Each figure stands on its line. */
.cost-marks { position: absolute; inset: auto 0 0; height: calc(100% / 1.2) }
.cost-marks > div {
  position: absolute;
  inset-inline: 0;
  display: flex;
  justify-content: right;
  border-bottom: 1px solid color-mix(in srgb, var(--foreground) 15%, transparent);
  font-size: 0.8rem;
  line-height: 1rem;
  font-variant-numeric: tabular-nums;
}
.cost-marks.on-left > div { justify-content: left }
.cost-marks > .floor { border-bottom: 1px dashed var(--width-color); font-weight: 700 }
.cost-marks span {
  padding-inline: 0.35rem;
  border-radius: 3px;
  background: color-mix(in srgb, var(--background) 70%, transparent);
}
.cost-marks > .floor > span { color: var(--primary-text) }
.cost-curve .ground { fill: light-dark(#fde6d2, #46301f) }
.cost-curve .inside { fill: light-dark(#c4e1f6, #23455f) }
.cost-curve polyline {
  fill: none;
  stroke: var(--foreground);
  stroke-width: 2;
  stroke-linejoin: round;
  vector-effect: non-scaling-stroke;
}

/* The stacked ranges */
.range-chart { margin: 0 }
.range-chart ol { list-style: none; margin: 0; padding: 0 }
.chart-row {
  display: grid;
  grid-template: "who track cost" / var(--name-width, 12.5rem) minmax(0, 1fr) var(--cost-width, 7rem);
  column-gap: 1rem;
  padding-inline: 0.75rem;
  border-radius: var(--radius);
}
.chart-row.yours { background: var(--selected) }
.chart-row > .who { grid-area: who }
.chart-row > :is(.track, .axis) { grid-area: track }
.chart-row > .cost { grid-area: cost; text-align: end; font-variant-numeric: tabular-nums }
.chart-row > :is(.who, .cost) {
  display: grid;
  align-content: center;
  padding-block: 0.3rem;
  line-height: 1.3;
}
.chart-row small { color: var(--muted-foreground) }
.chart-row .name {
  display: flex;
  align-items: center;
  gap: 0.35rem;
  min-width: 0;
  font-weight: 550;
}
.chart-row .name > span { overflow: hidden; text-overflow: ellipsis; white-space: nowrap }
.chart-row .cost strong { font-size: 1.05rem }
.chart-head > .track { min-height: 0 }
.chart-head > .track:has(.reading-flag) { height: 1.7rem }
.chart-foot { margin-top: 0.25rem }
.best { flex: none; color: var(--warning-mark) }

.track { position: relative; min-height: 1.75rem; print-color-adjust: exact }
.track > i { position: absolute; inset-block: 0 }
.track > .rule { border-left: 1px solid var(--border) }
.track > .bar {
  height: 0.9rem;
  min-width: 3px;
  margin-block: auto;
  border-radius: 3px;
  background: var(--width-color);
}
.track > .miss { height: 0; margin-block: auto; border-top: 3px dotted var(--miss-color) }
.track > .reading { width: 2px; margin-left: -1px; background: var(--foreground) }
.reading-flag {
  position: absolute;
  bottom: 0;
  translate: -50%;
  padding: 0.15rem 0.55rem;
  border-radius: 1rem;
  background: var(--foreground);
  color: var(--background);
  white-space: nowrap;
}

.reading-form { display: flex; flex-wrap: wrap; align-items: start; gap: 0.75rem }
.reading-form > button { margin-top: 1.65rem }
.called-off-by { font-size: 0.85rem; overflow-wrap: anywhere }
.reading-log ul {
  list-style: none;
  margin: 0;
  padding: 0;
  font-size: 0.85rem;
  color: var(--muted-foreground);
}

@media (width < 44rem) {
  .chart-row { grid-template: "who cost" "track track" / minmax(0, 1fr) auto }
  .chart-head > .cost { display: none }
  li.chart-row { padding-bottom: 0.4rem; border-top: 1px solid var(--border); border-radius: 0 }
  .reading-form { display: grid; justify-content: stretch }
  .reading-form > button { margin-top: 0 }
}
