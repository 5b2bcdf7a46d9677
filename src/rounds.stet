// A season's ranges and charges, which its standings, results and records are worked out from.
// There's a mark for every player on every question, so a mark holds no name or reasoning.
part proofs/rounds

import server/backend { User }
import ../share/figures { Amount, Range }
import ../share/scoring
import ./access
import ./owed
import ./players { Player, is_roster, players_in }
import ./privacy
import ./questions
import ./state { Question, State }

// `range` is none for a skip.
pub data Mark { range: Range?, cost: Amount }

// A scored question has a mark for each player, in the players' order. Any other has none.
pub data Round { number: Int, question: Question, marks: List<Mark> }

// Whether it has the saved question, and each of those players' own range and charge.
pub spec fn is_true_round(db: State, players: [Player], round: Round) -> Bool {
  db.questions.row(round.number) == round.question
    and if round.question.stage is :scored(_) {
      round.marks.size == players.size and every i, player in players {
        round.marks[i].range == owed.range_of(db, round.number, player.id)
          and round.marks[i].cost.units == owed.charge(db, round.number, round.question, player.id)
      }
    } else {
      round.marks.is_empty()
    }
}

// Oldest first.
pub fn in_season(db: State, user: User, season: Int, players: [Player]) -> List<Round> {
  proved require is_roster(db, season, players)
  claim result.map(round => (round.number, round.question)) == owed.questions(db, season)
  claim every round in result { is_true_round(db, players, round) }
  claim every i, (number, question) in owed.questions(db, season) {
    identical(result[i], round_for(db, user, number, question, players))
  }

  access.questions(db, user, season)
    .map(((number, question)) => { round_for(db, user, number, question, players) })
}

// Just the scored rounds, by when each got its first reading.
pub fn in_scoring_order(take rounds: List<Round>) -> List<Round> {
  claim is_permutation(result, (old rounds).filter(round => round.question.stage is :scored(_)))

  rounds.retain(round => round.question.stage is :scored(_))
  rounds.sort_by(round => round.question.readings[0].at)
  rounds
}

fn round_for(db: State, user: User, number: Int, question: Question, players: [Player]) -> Round {
  proved require db.questions.row(number) == question and is_roster(db, question.season, players)
  claim result.number == number and result.question == question
  claim is_true_round(db, players, result)

  :scored(reading) = question.stage else return Round { number, question, marks: [] }
  ranges = players.map(player => access.forecast(db, user, number, player.id)?.range)
  proof questions.charges_are_owed(
    db,
    number,
    question,
    reading,
    players.map(player => player.id),
    ranges,
  )
  costs = scoring.charges(ranges, reading, question.terms.multiple)
  marks = List.filled_by(ranges.size, i => Mark { range: ranges[i], cost: costs[i] })
  Round { number, question, marks }
}
