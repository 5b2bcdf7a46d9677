// The lemmas for questions.stet.
part of questions

// Given every player's saved range, `scoring.charges` returns what each of them owes.
proof fn charges_are_owed(
  db: State,
  number: Int,
  question: Question,
  reading: Figure,
  ids: [Text],
  ranges: [Range?],
) {
  require question.stage == :scored(reading)
    and is_permutation(ids, owed.roster(db, question.season))
  require ranges.size == ids.size
    and every i, id in ids { ranges[i] == owed.range_of(db, number, id) }
  claim if scoring.charges(ranges, reading, question.terms.multiple) returns charges {
    every i, id in ids { charges[i].units == owed.charge(db, number, question, id) }
  }

  if scoring.charges(ranges, reading, question.terms.multiple) returns charges {
    prove every i, id in ids {
      if ranges[i] is not none { charges[i].units == owed.for_range(db, number, question, id) }
    }
  }
}

// Someone has an entry on a true sheet just if they play in its season.
pub proof fn has_an_entry(db: State, sheet: Sheet, player_id: Text) {
  require is_true_sheet(db, sheet)
  claim if db.questions.row(sheet.number) is some(question) {
    (any entry in sheet.entries { entry.player.id == player_id })
      == (db.players.row((question.season, player_id)) is not none)
  }

  if db.questions.row(sheet.number) is some(question) {
    spec ids = sheet.entries.map(entry => entry.player).map(player => player.id)
    permutation_has_same_items(ids, owed.roster(db, question.season))
  }
}
