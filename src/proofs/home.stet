// The lemmas for privacy.stet. Data that differs only in hidden ranges gives the same first screen.
part of home

pub proof fn same_cards(db: State, other: State, user: User, season: Int) {
  require privacy.differ_only_in_secrets(db, other, user.id)
  claim if cards_in(db, user, season) returns first
      and cards_in(other, user, season) returns second {
    identical(first, second)
  }
}

pub proof fn same_latest_result(db: State, other: State, user: User, season: Int) {
  require privacy.differ_only_in_secrets(db, other, user.id)
  claim if latest_result(db, user, season) returns first
      and latest_result(other, user, season) returns second {
    identical(first, second)
  }

  same_players(db, other, user, season)
  if players_in(db, user, season) returns players
      and access.questions(db, user, season) returns asked
      and access.questions(other, user, season) returns also_asked
      and rounds.in_scoring_order(asked) returns scored {
    prove identical(asked, also_asked)
    if scored.last() is some((number, question)) {
      questions.same_sheet(db, other, user, number, question, players)
    }
  }
}
