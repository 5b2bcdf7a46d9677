fn says(inside: Int, above: Int, below: Int, words: Str) -> Bool {
  advice(Tally { inside, above, below }, 80.0) is some(text) and text.contains(words)
}

test "misses on one side point to a bias the other way" {
  expect says(5, above: 3, below: 0, words: "run low")
  expect says(5, above: 1, below: 3, words: "run high")
}

test "too many misses call for wider ranges, and too few for narrower" {
  expect says(3, above: 2, below: 2, words: "wider")
  expect says(10, above: 0, below: 0, words: "narrower")
}

test "a short record, or one that's on target, gets no advice" {
  expect advice(Tally { above: 4, skipped: 9 }, 80.0) is none
  expect advice(Tally { inside: 6 }, 80.0) is none
  expect advice(Tally { inside: 8, above: 1, below: 1 }, 80.0) is none
}
