fn between(low: Figure, high: Figure) -> Range { Range { low, high } }

test "a reading that's inside, or exactly on an end, costs just the width" {
  reading: Figure = each(30, 34.5, 40)
  expect cost(between(30, 40), reading, 10) == 10
}

test "a miss on either side costs the multiple of its distance too" {
  expect cost(between(30, 40), 43, 10) == 40
  expect cost(between(30, 40), 28, 4) == 18
  expect cost(between(30, 40), 40.01, 10) == 10.10
  expect cost(between(-5, -2.5), -6, 3) == 5.5
}

test "decimals that a float would blur still land on the end" {
  expect cost(between(0.1, 0.3), Amount.units(10 + 20), 100) == 0.2
}

test "the farthest miss at the largest multiple doesn't overflow" {
  expect cost(between(-99_999.99, -99_999.99), 99_999.99, 100) == 19_999_998
}

test "a skip costs the same as the worst answer, which needn't be the widest" {
  answers: List<Range?> = [between(20, 50), none, between(30, 32), between(35, 37), none]
  expect charges(answers, 36, 10) == [30, 42, 42, 2, 42]
}

test "a skip is free if nobody answered" {
  expect charges([none, none], 36, 10) == [0, 0]
  expect charges([], 36, 10).is_empty()
}

test "over readings of 1 to 100, the cheapest range holds the share that the page advises" {
  multiple: Multiple = each(4, 10, 20)
  cheapest_trim =
    List.filled_by(50, trim => trim).min_by(trim => total_cost(trim, multiple)) else never
  expect (F64(100 - 2 * cheapest_trim) - best_hit_rate(multiple)).abs() <= 2.0
}

// The cost, over all of those readings, of a range that leaves out `trim` of them at each end.
fn total_cost(trim: Int, multiple: Multiple) -> Amount {
  range = between(Amount.units((1 + trim) * 100), Amount.units((100 - trim) * 100))
  List.filled_by(100, i => cost(range, Amount.units((i + 1) * 100), multiple)).sum()
}
