// Ranks people by lowest total.
import ../share/figures { Amount }

// Returns each total's rank. Equal totals share one, and the next is skipped, as in 1, 1, 3.
pub fn ranks(totals: [Amount]) -> List<Int> {
  claim result.size == totals.size
  claim every i, total in totals { result[i] == 1 + totals.count(other => other < total) }

  // Nobody is ever ranked behind someone who paid as much or more, or level with one who paid more.
  claim every i, mine in totals {
    every j, theirs in totals { (result[i] < result[j]) == (mine < theirs) }
  }

  totals.map(total => 1 + totals.count(other => other < total))
}

expect ranks([30, 10, 30, 45.5]) == [2, 1, 2, 4]
expect ranks([0, 0]) == [1, 1]
expect ranks([]).is_empty()
