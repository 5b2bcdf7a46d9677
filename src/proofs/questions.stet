// The lemmas for questions.stet.
part of questions

// Given every player's saved range, `scoring.charges` returns what each of them owes.
proof fn charges_are_owed(
  db: State,
  number: Int,
  question: Question,
  reading: Figure,
  ids: [Text],
  ranges: [Range?],
) {
  require question.stage == :scored(reading)
    and is_permutation(ids, owed.roster(db, question.season))
  require ranges.size == ids.size
    and every i, id in ids { ranges[i] == owed.range_of(db, number, id) }
  claim if scoring.charges(ranges, reading, question.terms.multiple) returns charges {
    every i, id in ids { charges[i].units == owed.charge(db, number, question, id) }
  }

  if scoring.charges(ranges, reading, question.terms.multiple) returns charges {
    prove every i, id in ids {
      if ranges[i] is not none { charges[i].units == owed.for_range(db, number, question, id) }
    }
  }
}
