// What a forecast costs. The server charges by these functions, and the page previews by them.
import ./figures { Amount, Figure, Multiple, Range }

pub fn width(range: Range) -> Amount { range.high - range.low }

// How far outside the range the reading fell.
pub fn miss(range: Range, reading: Figure) -> Amount {
  claim (result == 0) == (range.low <= reading <= range.high)

  if reading < range.low { return range.low - reading }
  if reading > range.high { return reading - range.high }
  0
}

pub fn cost(range: Range, reading: Figure, multiple: Multiple) -> Amount {
  claim result.units
    == (range.high.units - range.low.units)
      + multiple * max(0, max(range.low.units - reading.units, reading.units - range.high.units))

  // Nobody is paid for a forecast, and only one that's exactly right is free.
  claim result >= 0
  claim (result == 0) == (range.low == reading and range.high == reading)

  width(range) + miss(range, reading) * multiple
}

// A reading on either end counts as inside, so only the width is charged.
pub proof fn ends_are_inside(range: Range, multiple: Multiple) {
  claim cost(range, range.low, multiple) == range.high - range.low
  claim cost(range, range.high, multiple) == range.high - range.low
}

// Nobody comes out ahead by missing, compared with a range that's stretched just far enough.
pub proof fn a_miss_costs_more(range: Range, reading: Figure, multiple: Multiple) {
  spec stretched = Range { low: min(range.low, reading), high: max(range.high, reading) }
  claim stretched == range or cost(range, reading, multiple) > cost(stretched, reading, multiple)
}

// What each player pays for one question, in the order of `answers`, where none is a skip.
pub fn charges(answers: [Range?], reading: Figure, multiple: Multiple) -> List<Amount> {
  claim result.size == answers.size
  claim every i, answer in answers {
    if answer is some(range) { result[i] == cost(range, reading, multiple) }
  }

  // A skip costs what some answer did, unless there were none, and nobody pays more than that.
  claim every i, answer in answers {
    if answer is none {
      (any j, other in answers { other is not none and result[i] == result[j] })
        or (result[i] == 0 and every other in answers { other is none })
    }
  }

  claim every i, answer in answers {
    if answer is none {
      every charge in result { charge <= result[i] }
    }
  }

  worst = worst_cost(answers, reading, multiple)
  answers.map(answer => if answer is some(range) { cost(range, reading, multiple) } else { worst })
}

fn worst_cost(answers: [Range?], reading: Figure, multiple: Multiple) -> Amount {
  answers.map(answer => answer.map(range => cost(range, reading, multiple)) else 0).max() else 0
}

// How often, in percent, the range with the lowest expected cost holds the reading. Moving an end
// out by one unit costs 1, and saves the multiple whenever the reading is beyond that end. So each
// end belongs where the chance of that is one in `multiple`.
pub fn best_hit_rate(multiple: Multiple) -> F64 { 100.0 - 200.0 / F64(multiple) }
