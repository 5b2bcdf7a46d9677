/* Standings */
tr:has(.person.yours) { --row-background: var(--selected) }
.person { display: inline-flex; align-items: center; gap: 0.6rem; font-weight: 550 }
.place {
  display: inline-grid;
  grid-template-columns: auto 1.6rem;
  align-items: baseline;
  gap: 0.4rem;
  text-align: start;
  font-weight: 650;
}
.place small { font-size: 0.7rem }
.standings .rank { flex: none }
.standings .forecaster { flex: 1 1 0; min-width: 0; text-align: start; white-space: normal }
.breakdown {
  position: relative;
  z-index: 1;
  display: flex;
  min-width: 8rem;
  height: 0.9rem;
  print-color-adjust: exact;
}
.for-width { background: var(--width-color) }
.for-misses { background: var(--miss-color) }
.for-skips {
  background: repeating-linear-gradient(135deg, var(--input) 0 2px, var(--border) 2px 5px);
}
.legend {
  display: flex;
  justify-content: end;
  max-width: none;
  gap: 1.25rem;
  font-size: 0.85rem;
  color: var(--muted-foreground);
}
:is(.legend, .contest-rules) i {
  flex: none;
  display: inline-block;
  width: 0.75rem;
  height: 0.75rem;
  margin-inline-end: 0.4rem;
  border-radius: 2px;
  vertical-align: -1px;
}
.season-picker { width: auto; max-width: 16rem }
.winners {
  display: flex;
  align-items: center;
  gap: 0.75rem;
  max-width: none;
  padding: 1rem 1.25rem;
  border-radius: var(--radius);
  background: var(--warning-soft);
  font-size: 1.15rem;
  font-weight: 600;
}

.race {
  display: grid;
  grid-template: "lines names" "axis ." / minmax(0, 1fr) fit-content(40%);
  gap: 0.25rem 0.5rem;
  margin: 0 0 0 0.75rem;
}
.race > svg { grid-area: lines; width: 100%; height: 0; min-height: 100% }
.race > .axis { grid-area: axis }
.race > ol { grid-area: names; min-width: 0; list-style: none; margin: 0; padding: 0 }
.race button {
  display: block;
  max-width: 100%;
  overflow: hidden;
  color: inherit;
  font: inherit;
  line-height: 2rem;
  text-decoration: none;
  text-overflow: ellipsis;
  white-space: nowrap;
}
.race li.yours { font-weight: 600; color: var(--primary-text) }
.race :is(line, polyline) { fill: none; stroke-linejoin: round; vector-effect: non-scaling-stroke }
.race line { stroke: var(--border) }
.race polyline { stroke: var(--input); stroke-width: 1.5; opacity: 0.6 }
.race polyline.yours { stroke: var(--width-color); stroke-width: 3.5; opacity: 1 }
.race polyline.pointed-at { stroke: var(--foreground); stroke-width: 3.5; opacity: 1 }

@media (width < 44rem) {
  .race .axis > span:not(:first-child, :last-child) { display: none }
}

/* A player's record, in which the readings line up */
.drawn .track { min-width: 8rem }
.drawn .rule { display: none }

@media (width >= 56rem) {
  .paid-for { width: 36% }
  .drawn { width: 26% }
}
