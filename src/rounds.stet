// A season's ranges and charges, which its standings, results and records are worked out from.
// There's a mark for every player on every question, so a mark holds no name or reasoning.
part proofs/rounds

import server/backend { User }
import ../share/figures { Amount, Figure, Range }
import ../share/scoring
import ./access
import ./owed
import ./players { Player, is_roster, players_in }
import ./privacy
import ./questions
import ./state { Question, State }

// `range` is none for a skip.
pub data Mark { range: Range?, cost: Amount }

// A scored question, with a mark for each player, in the players' order.
pub data Round { number: Int, question: Question, reading: Figure, marks: List<Mark> }

// Whether it has the saved question and its reading, and each of those players' range and charge.
pub spec fn is_true_round(db: State, players: [Player], round: Round) -> Bool {
  db.questions.row(round.number) == round.question
    and round.question.stage == :scored(round.reading)
    and round.marks.size == players.size
    and every i, player in players {
      round.marks[i].range == owed.range_of(db, round.number, player.id)
        and round.marks[i].cost.units == owed.charge(db, round.number, round.question, player.id)
    }
}

// Just the scored questions, by when each got its first reading.
pub fn in_scoring_order(take asked: List<(Int, Question)>) -> List<(Int, Question)> {
  claim is_permutation(result, (old asked).filter(((_, question)) => question.stage is :scored(_)))

  asked.retain(((_, question)) => question.stage is :scored(_))
  asked.sort_by(((_, question)) => question.readings[0].at)
  asked
}

// In scoring order.
pub fn in_season(db: State, user: User, season: Int, players: [Player]) -> List<Round> {
  proved require is_roster(db, season, players)
  claim is_permutation(
    result.map(round => (round.number, round.question)),
    owed.questions(db, season).filter(((_, question)) => question.stage is :scored(_)),
  )
  claim every round in result { is_true_round(db, players, round) }

  spec in_order = in_scoring_order(access.questions(db, user, season))
  claim result.size == in_order.size and every i, (number, question) in in_order {
    identical(some(result[i]), round_for(db, user, number, question, players))
  }

  scored = in_scoring_order(access.questions(db, user, season))
  var found = List<Round>()
  for i, (number, question) in scored {
    invariant found.size == i and every j, round in found {
      identical(some(round), round_for(db, user, scored[j].0, scored[j].1, players))
    }

    found.push(round_for(db, user, number, question, players) else continue)
  }

  prove found.map(round => (round.number, round.question)) == scored
  found
}

// Returns none if the question isn't scored.
pub fn round_for(
  db: State,
  user: User,
  number: Int,
  question: Question,
  players: [Player],
) -> Round? {
  proved require db.questions.row(number) == question and is_roster(db, question.season, players)
  claim (result is none) == (question.stage is not :scored(_))
  claim if result is some(round) {
    round.number == number and round.question == question and is_true_round(db, players, round)
  }

  :scored(reading) = question.stage else return none
  ranges = players.map(player => access.forecast(db, user, number, player.id)?.range)
  proof questions.charges_are_owed(
    db,
    number,
    question,
    reading,
    players.map(player => player.id),
    ranges,
  )
  costs = scoring.charges(ranges, reading, question.terms.multiple)
  marks = List.filled_by(ranges.size, i => Mark { range: ranges[i], cost: costs[i] })
  Round { number, question, reading, marks }
}
