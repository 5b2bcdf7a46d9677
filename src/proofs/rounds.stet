// The lemmas for privacy.stet. Data that differs only in hidden ranges gives the same rounds.
part of rounds

proof fn same_round(
  db: State,
  other: State,
  user: User,
  number: Int,
  question: Question,
  players: [Player],
) {
  require privacy.differ_only_in_secrets(db, other, user.id)
  require db.questions.row(number) == question and is_roster(db, question.season, players)
  claim identical(
    round_for(db, user, number, question, players),
    round_for(other, user, number, question, players),
  )

  prove every id: Text {
    identical(access.forecast(db, user, number, id), access.forecast(other, user, number, id))
  }
}

pub proof fn same_rounds(db: State, other: State, user: User, season: Int) {
  require privacy.differ_only_in_secrets(db, other, user.id)
  claim identical(players_in(db, user, season), players_in(other, user, season))
  claim if players_in(db, user, season) returns players {
    every (number, question) in owed.questions(db, season) {
      identical(
        round_for(db, user, number, question, players),
        round_for(other, user, number, question, players),
      )
    }
  }

  claim if players_in(db, user, season) returns players
      and in_season(db, user, season, players) returns first
      and in_season(other, user, season, players) returns second {
    identical(first, second)
  }

  if players_in(db, user, season) returns players
      and access.questions(db, user, season) returns asked
      and access.questions(other, user, season) returns also_asked {
    prove identical(asked, also_asked)
    prove every (number, question) in asked {
      identical(
        round_for(db, user, number, question, players),
        round_for(other, user, number, question, players),
      )
    } by {
      same_round(db, other, user, number, question, players)
    }
  }

  if players_in(db, user, season) returns players
      and in_season(db, user, season, players) returns first
      and in_season(other, user, season, players) returns second {
    spec asked = access.questions(db, user, season)
    prove identical(asked, access.questions(other, user, season))
    spec scored = in_scoring_order(asked)
    prove first.size == scored.size and second.size == scored.size
    prove every i, (number, question) in scored { identical(first[i], second[i]) } by {
      same_round(db, other, user, number, question, players)
    }
  }
}
