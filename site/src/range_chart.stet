// Everyone's ranges for one question, stacked on one axis, with the reading drawn through them.
import icons { Icon }
import ../../share/figures { Amount, Figure, Range, written }
import ../../share/scoring
import ../../share/terms { Terms }
import ../../src/questions { Entry }
import ./axis { Axis }
import ./naming { PlayerName }
import ./wording

pub view RangeChart(entries: List<Entry>, terms: Terms, reading: Figure?) {
  live scale = axis.around(figures_in(entries, reading))
  live lowest_cost = entries.filter_map(entry => entry.cost).min()

  if entries.all(entry => not entry.has_answered) { return }
  <figure class="range-chart">
    <div class="chart-row chart-head">
      <div class="track">
        if reading is some(value) {
          <strong class="reading-flag" style.left="{@scale.place(value)}%">
            "{written(value)} {terms.unit}"
          </strong>
        }
      </div>
      if @lowest_cost is not none { <small class="cost">"Cost"</small> }
    </div>
    <ol aria-label="Ranges">
      for entry in in_order(entries) key entry.player.id {
        <li class="chart-row" class.yours={entry.player.is_you}>
          <Who
            entry={entry}
            unit={terms.unit}
            is_best={entry.cost is some(cost) and @lowest_cost == cost}
          />
          <Track range={entry.answer?.range} reading={reading} scale={@scale}/>
          <Cost entry={entry} terms={terms} reading={reading}/>
        </li>
      }
    </ol>
    <div class="chart-row chart-foot"><axis.Labels scale={@scale}/></div>
  </figure>
}

fn figures_in(entries: [Entry], reading: Figure?) -> List<Amount> {
  var all = List<Amount>()
  for range in entries.filter_map(entry => entry.answer?.range) {
    all.extend([range.low, range.high])
  }

  if reading is some(value) { all.push(value) }
  all
}

// The cheapest comes first, or before there's a reading, the lowest. Skips go last.
fn in_order(entries: [Entry]) -> List<Entry> {
  entries.sorted_by(entry => {
    middle = entry.answer.map(answer => (answer.range.low + answer.range.high).units) else 0
    (entry.answer is none, entry.cost?.units else middle)
  })
}

view Who(entry: Entry, unit: Str, is_best: Bool) {
  <div class="who">
    <span class="name">
      <span><PlayerName player={entry.player}/></span>
      if is_best and entry.has_answered {
        <Icon name={icons.trophy} class="best" role="img" aria-label="Best answer"/>
      }
    </span>
    <small>
      if entry.answer is some(answer) { {wording.range(answer.range, unit)} } else { "Skipped" }
    </small>
  </div>
}

// The words beside a track say all that it shows, so screen readers skip it.
pub view Track(range: Range?, reading: Figure?, scale: Axis) {
  <div class="track" aria-hidden="true">
    for tick in scale.ticks() key tick.units {
      <i class="rule" style.left="{scale.place(tick)}%"></i>
    }
    if range is some(shown) {
      if reading is some(value) and gap(shown, value) is some(missed) {
        <Span class="miss" range={missed} scale={scale}/>
      }
      <Span class="bar" range={shown} scale={scale}/>
    }
    if reading is some(value) { <i class="reading" style.left="{scale.place(value)}%"></i> }
  </div>
}

view Span(range: Range, scale: Axis, ...i) {
  <i style.left="{scale.place(range.low)}%" style.width="{scale.length(range)}%" ...></i>
}

// The stretch between a range and a reading that's outside it.
fn gap(range: Range, reading: Figure) -> Range? {
  if reading < range.low { return Range { low: reading, high: range.low } }
  if reading > range.high { return Range { low: range.high, high: reading } }
  none
}

view Cost(entry: Entry, terms: Terms, reading: Figure?) {
  <div class="cost">
    if entry.cost is some(cost) and reading is some(value) {
      <strong>{written(cost)}</strong>
      <small>
        if entry.answer is some(answer) {
          {working(answer.range, value, terms)}
        } else {
          "as the worst"
        }
      </small>
    }
  </div>
}

// How a cost comes about, as in "4 + 10 × 1.5".
fn working(range: Range, reading: Figure, terms: Terms) -> Text {
  miss = scoring.miss(range, reading)
  if miss == 0 { return "inside" }
  "{written(scoring.width(range))} + {terms.multiple} × {written(miss)}"
}
