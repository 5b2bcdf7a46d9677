// The lemmas for questions.stet.
part of questions

// Given every player's saved range, `scoring.charges` returns what each of them owes.
pub proof fn charges_are_owed(
  db: State,
  number: Int,
  question: Question,
  reading: Figure,
  ids: [Text],
  ranges: [Range?],
) {
  require question.stage == :scored(reading)
    and is_permutation(ids, owed.roster(db, question.season))
  require ranges.size == ids.size
    and every i, id in ids { ranges[i] == owed.range_of(db, number, id) }
  claim if scoring.charges(ranges, reading, question.terms.multiple) returns charges {
    every i, id in ids { charges[i].units == owed.charge(db, number, question, id) }
  }

  if scoring.charges(ranges, reading, question.terms.multiple) returns charges {
    prove every i, id in ids {
      if ranges[i] is not none { charges[i].units == owed.for_range(db, number, question, id) }
    }
  }
}

// Someone is on a true roster just if they play in its season.
pub proof fn is_listed(db: State, season: Int, players: [Player], player_id: Text) {
  require is_roster(db, season, players)
  claim (any player in players { player.id == player_id })
    == (db.players.row((season, player_id)) is not none)
}

// ## For privacy.stet
// Data that differs only in hidden ranges gives the same players, sheets and cards.

pub proof fn same_players(db: State, other: State, user: User, season: Int) {
  require privacy.differ_only_in_secrets(db, other, user.id)
  claim identical(players_in(db, user, season), players_in(other, user, season))
}

pub proof fn same_sheet(
  db: State,
  other: State,
  user: User,
  number: Int,
  question: Question,
  players: [Player],
) {
  require privacy.differ_only_in_secrets(db, other, user.id)
  require db.questions.row(number) == question and is_roster(db, question.season, players)
  claim identical(
    sheet_for(db, user, number, question, players),
    sheet_for(other, user, number, question, players),
  )

  prove every id: Text {
    identical(access.forecast(db, user, number, id), access.forecast(other, user, number, id))
  }

  prove every id: Text {
    identical(
      forecasts.answer_of(db, user, number, id),
      forecasts.answer_of(other, user, number, id),
    )
  }

  prove every id: Text {
    access.has_answered(db, user, number, id) == access.has_answered(other, user, number, id)
  }

  prove access.may_judge(db, user, number) == access.may_judge(other, user, number)
}

pub proof fn same_cards(db: State, other: State, user: User, season: Int) {
  require privacy.differ_only_in_secrets(db, other, user.id)
  claim if cards_in(db, user, season) returns first
      and cards_in(other, user, season) returns second {
    identical(first, second)
  }
}

pub proof fn same_latest_result(db: State, other: State, user: User, season: Int) {
  require privacy.differ_only_in_secrets(db, other, user.id)
  claim if latest_result(db, user, season) returns first
      and latest_result(other, user, season) returns second {
    identical(first, second)
  }

  same_players(db, other, user, season)
  if players_in(db, user, season) returns players
      and access.questions(db, user, season) returns asked
      and access.questions(other, user, season) returns also_asked
      and last_scored(asked) returns last {
    prove identical(asked, also_asked)
    if last is some((number, question)) { same_sheet(db, other, user, number, question, players) }
  }
}
