// The lemmas for questions.stet.
part of questions

// Given every player's saved range, `scoring.charges` returns what each of them owes.
pub proof fn charges_are_owed(
  db: State,
  number: Int,
  question: Question,
  reading: Figure,
  ids: [Text],
  ranges: [Range?],
) {
  require question.stage == :scored(reading)
    and is_permutation(ids, owed.roster(db, question.season))
  require ranges.size == ids.size
    and every i, id in ids { ranges[i] == owed.range_of(db, number, id) }
  claim if scoring.charges(ranges, reading, question.terms.multiple) returns charges {
    every i, id in ids { charges[i].units == owed.charge(db, number, question, id) }
  }

  if scoring.charges(ranges, reading, question.terms.multiple) returns charges {
    prove every i, id in ids {
      if ranges[i] is not none { charges[i].units == owed.for_range(db, number, question, id) }
    }
  }
}

// For privacy.stet. Data that differs only in hidden ranges gives the same sheet.
pub proof fn same_sheet(
  db: State,
  other: State,
  user: User,
  number: Int,
  question: Question,
  players: [Player],
) {
  require privacy.differ_only_in_secrets(db, other, user.id)
  require db.questions.row(number) == question and is_roster(db, question.season, players)
  claim identical(
    sheet_for(db, user, number, question, players),
    sheet_for(other, user, number, question, players),
  )

  prove every id: Text {
    identical(access.forecast(db, user, number, id), access.forecast(other, user, number, id))
  }

  prove every id: Text {
    identical(
      forecasts.answer_of(db, user, number, id),
      forecasts.answer_of(other, user, number, id),
    )
  }

  prove every id: Text {
    access.has_answered(db, user, number, id) == access.has_answered(other, user, number, id)
  }

  prove access.may_judge(db, user, number) == access.may_judge(other, user, number)
}
