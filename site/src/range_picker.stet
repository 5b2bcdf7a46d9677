// A slider for a range, under a drawing of what that range would cost for each possible reading.
import editing { Draft }
import widgets/range_slider
import ../../share/figures { Amount, Figure, Range, written }
import ../../share/scoring
import ../../share/terms { Terms }
import ./axis { Axis }
import ./figure_fields { enter_figure }
import ./wording

// Where the two thumbs are, in notches.
type Thumbs = range_slider.Range

pub view RangePicker(terms: Terms, edit range: Draft<Range>) {
  live scale = axis.spanning(terms.lowest, terms.highest)
  live notch = notch_for(terms)
  live ends = Thumbs {
    low: terms.lowest.units.ceil_div(@notch),
    high: terms.highest.units.floor_div(@notch),
  }

  live typed = @range.value()
  live (low, high) = (@range.low.value(), @range.high.value())
  live resting = thumbs_for(@low else terms.lowest, @high else terms.highest, @notch, @ends)
  var thumbs = @resting

  task follow_fields {
    restart on @resting

    @thumbs = @resting
  }

  // A thumb that hasn't moved leaves what's in its field, which may be between two notches.
  fn follow_thumbs() {
    was = copy @resting
    if @low is none or was.low != @thumbs.low {
      enter_figure(edit @range.low, Amount.units(@thumbs.low * @notch))
    }

    if @high is none or was.high != @thumbs.high {
      enter_figure(edit @range.high, Amount.units(@thumbs.high * @notch))
    }
  }

  <div class="range-picker">
    <small class="muted">"What each reading would cost"</small>
    <div class="cost-curve">
      if @typed is some(chosen) {
        <CostCurve range={chosen} terms={terms} scale={@scale}/>
      } else {
        <p class="muted">"Type a range, or drag the handles, to see what it would cost."</p>
      }
    </div>
    <range_slider.Slider
      aria-label="Range"
      low_label="Low handle"
      high_label="High handle"
      min={@ends.low}
      max={@ends.high}
      value={edit @thumbs}
      on.input={follow_thumbs()}
    />
    <axis.Labels scale={@scale}/>
  </div>
  if @typed is some(chosen) {
    <p class="quote" role="status">
      "You pay "
      <strong>{written(scoring.width(chosen))}</strong>
      " if the reading is {wording.range(chosen, terms.unit)}, and "
      <strong>"{terms.multiple} more"</strong>
      " for every 1 {terms.unit} outside."
    </p>
  }
}

// How far a thumb moves at a time, in hundredths.
fn notch_for(terms: Terms) -> Int {
  span = terms.highest - terms.lowest
  if span > 30 { 100 } else if span > 3 { 10 } else { 1 }
}

fn thumbs_for(low: Figure, high: Figure, notch: Int, ends: Thumbs) -> Thumbs {
  low_thumb = low.units.floor_div(notch).clamp(ends.low, ends.high)
  Thumbs { low: low_thumb, high: high.units.floor_div(notch).clamp(low_thumb, ends.high) }
}

// A valley, whose floor is as high as the range is wide, and whose walls rise by the multiple.
view CostCurve(range: Range, terms: Terms, scale: Axis) {
  live costs = cost_axis(range, terms)
  live readings = corners(range, terms)
  live curve = @readings.map(reading => {
    point(scale.place(reading), @costs.place(scoring.cost(range, reading, terms.multiple)))
  })

  <svg viewBox="0 0 100 120" preserveAspectRatio="none" role="img" aria-label="Cost by reading">
    <polygon class="ground" points="0,130 {@curve.join(" ")} 100,130"/>
    <rect class="inside" x={scale.place(range.low)} y="0" width={scale.length(range)} height="120"/>
    <polyline points={@curve.join(" ")}/>
  </svg>

  // The figures keep to the side that the range is farther from, so that they don't hide it.
  <div
    class="cost-marks"
    class.on-left={range.low + range.high > terms.lowest + terms.highest}
    aria-hidden="true"
  >
    for i, cost in marked_costs(scoring.width(range), @costs) key i {
      <div class.floor={i == 0} style.bottom="{@costs.place(cost)}%">
        <span>{written(cost)}</span>
      </div>
    }
  </div>
}

// This goes as high as the question's span, or higher if the floor would be over halfway up.
fn cost_axis(range: Range, terms: Terms) -> Axis {
  axis.spanning(0, max(terms.highest - terms.lowest, scoring.width(range) * 2))
}

// What the floor costs, and then each round cost that's far enough above it for both to be read.
fn marked_costs(floor: Amount, costs: Axis) -> List<Amount> {
  [floor] + costs.ticks().filter(cost => (cost - floor) * 6 >= costs.to)
}

// The readings at which the curve bends or ends.
fn corners(range: Range, terms: Terms) -> List<Figure> {
  [min(terms.lowest, range.low), range.low, range.high, max(terms.highest, range.high)]
}

// Each is a percentage of its axis. The drawing goes up to 120, to leave room for the top mark.
fn point(reading: F64, cost: F64) -> Text { "{reading.to_fixed(2)},{(120.0 - cost).to_fixed(2)}" }
