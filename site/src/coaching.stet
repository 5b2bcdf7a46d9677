// What a player's hits and misses suggest that they try next.
import ../../src/standings { Tally }

// `aim` is the percentage of readings that the cheapest ranges would hold. This says nothing until
// there's more to go on than luck.
pub fn advice(tally: Tally, aim: F64) -> Str? {
  misses = tally.above + tally.below
  answered = tally.inside + misses
  if answered < 5 { return none }

  if tally.above >= 3 * max(1, tally.below) {
    return "Most misses had the reading above the range, so these forecasts may run low."
  }

  if tally.below >= 3 * max(1, tally.above) {
    return "Most misses had the reading below the range, so these forecasts may run high."
  }

  hit_rate = 100.0 * F64(tally.inside) / F64(answered)
  if hit_rate < aim - 20.0 {
    return "These ranges miss often, so wider ones may cost less."
  }

  if hit_rate > aim + 15.0 and answered >= 10 {
    return "These ranges miss less often than they could afford to, so narrower ones may cost less."
  }

  none
}
