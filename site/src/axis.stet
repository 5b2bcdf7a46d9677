// A chart's horizontal scale.
import ../../share/figures { Amount, Range, written }

pub data Axis { from: Amount, to: Amount, step: Amount } where from < to and step > 0

// Runs from exactly `low` to `high`.
pub fn spanning(low: Amount, high: Amount) -> Axis {
  require low < high

  Axis { from: low, to: high, step: Amount.units(round_step((high - low).units)) }
}

// Shows all of the values, with some room on each side.
pub fn around(values: [Amount]) -> Axis {
  (low, high) = (values.min() else 0, values.max() else 0)
  room: Amount = if low == high { 1 } else { (high - low).div(10, :up) }
  spanning(low - room, high + room)
}

// How far along the axis a value is, in percent.
pub fn Axis.place(self, value: Amount) -> F64 {
  100.0 * F64((value - @from).units) / F64((@to - @from).units)
}

// How much of the axis a range takes up, in percent.
pub fn Axis.length(self, range: Range) -> F64 { @place(range.high) - @place(range.low) }

// The round values to label.
pub fn Axis.ticks(self) -> List<Amount> {
  (first, last) = (@from.units.ceil_div(@step.units), @to.units.floor_div(@step.units))
  List.filled_by(last - first + 1, i => @step * (first + i))
}

pub view Labels(scale: Axis) {
  <div class="axis" aria-hidden="true">
    for tick in scale.ticks() key tick.units {
      <span style.left="{scale.place(tick)}%">{written(tick)}</span>
    }
  </div>
}

// The smallest of 1, 2, 5, 10, 20 and so on that cuts the span into six parts or fewer.
fn round_step(span: Int) -> Int {
  var power = 1
  loop {
    for factor in [1, 2, 5] {
      if factor * power * 6 >= span { return factor * power }
    }

    power *= 10
  }
}

expect spanning(0, 120).ticks() == [0, 20, 40, 60, 80, 100, 120]
expect spanning(-7.5, 13).ticks() == [-5, 0, 5, 10]
expect spanning(0, 0.01).ticks() == [0, 0.01]
expect spanning(880, 1040).place(1000) == 75.0
expect around([40, 20, 30]) == spanning(18, 42)
expect around([7, 7]) == spanning(6, 8)
expect around([0, 0.01]) == spanning(-0.01, 0.02)
