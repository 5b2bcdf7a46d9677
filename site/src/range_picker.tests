type Hundredths = Int where -9_999_999 <= it <= 9_999_999

fn marks_for(low: Figure, high: Figure, lowest: Figure, highest: Figure) -> (List<Amount>, Axis) {
  range = Range { low, high }
  costs = cost_axis(range, Terms { title: "Strongest gust", unit: "kt", lowest, highest })
  (marked_costs(scoring.width(range), costs), costs)
}

expect marks_for(28, 36, 0, 120).0 == [8, 40, 60, 80, 100, 120]
expect marks_for(30, 30, 0, 120).0 == [0, 20, 40, 60, 80, 100, 120]
expect marks_for(0, 120, 0, 120).0 == [120, 200]
expect marks_for(0, 0.01, 0, 0.01).0 == [0.01, 0.02]

// A range is drawn as it's typed, so it may be outside the limits.
test "any range has its floor marked and a higher cost, all in view and clear of each other" (
  a: Hundredths,
  b: Hundredths,
  c: Hundredths,
  d: Hundredths,
) {
  if c == d { return }
  (marks, costs) = marks_for(
    Amount.units(min(a, b)),
    Amount.units(max(a, b)),
    Amount.units(min(c, d)),
    Amount.units(max(c, d)),
  )

  expect marks.size >= 2 and marks[0].units == (a - b).abs()
  expect marks.all(cost => 0.0 <= costs.place(cost) <= 100.0)
  for i in 1..marks.size {
    expect costs.place(marks[i]) - costs.place(marks[i - 1]) > 16.0
  }
}
