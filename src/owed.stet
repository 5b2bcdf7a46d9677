// What each player owes by the brief, worked out from the saved rows alone. Only claims use this,
// and it calls none of the code that they check, so keep the two apart. Sums are in hundredths.
import server/private_rows
import ../share/figures { Figure, Multiple, Range }
import ./state { Question, State }

pub spec fn range_of(db: State, number: Int, player_id: Text) -> Range? {
  stored = try db.forecasts.row((number, player_id))
  stored.read(private_rows.read_as(player_id))?.range
}

pub spec fn price(range: Range, reading: Figure, multiple: Multiple) -> Int {
  miss = max(0, range.low.units - reading.units) + max(0, reading.units - range.high.units)
  range.high.units - range.low.units + multiple * miss
}

// What their own range costs, or 0 if they have none or the question isn't scored.
pub spec fn for_range(db: State, number: Int, question: Question, player_id: Text) -> Int {
  claim result >= 0

  :scored(reading) = question.stage else return 0
  range = range_of(db, number, player_id) else return 0
  price(range, reading, question.terms.multiple)
}

// A season's questions, with their numbers.
pub spec fn questions(db: State, season: Int) -> List<(Int, Question)> {
  db.questions.entries().filter(((_, question)) => question.season == season)
}

pub spec fn is_scored_in(db: State, season: Int, number: Int) -> Bool {
  db.questions.row(number) is some(question)
    and question.season == season
    and question.stage is :scored(_)
}

spec fn scored(db: State, season: Int) -> List<(Int, Question)> {
  claim result.strictly_sorted((a, b) => a.0 < b.0)
  claim every (number, question) in result {
    db.questions.row(number) == question and is_scored_in(db, season, number)
  }

  claim every number: Int {
    if is_scored_in(db, season, number) and db.questions.row(number) is some(question) {
      result.has((number, question))
    }
  }

  questions(db, season).filter(((_, question)) => question.stage is :scored(_))
}

// The ids of a season's players.
pub spec fn roster(db: State, season: Int) -> List<Text> {
  claim every id: Text { result.has(id) == (db.players.row((season, id)) is not none) }

  db.players.entries().map(((key, _)) => key).filter(key => key.0 == season).map(key => key.1)
}

// The most that any of the season's players pays for their range.
pub spec fn for_skip(db: State, number: Int, question: Question) -> Int {
  opaque
  spec players = roster(db, question.season)
  claim result >= 0 and every id in players { for_range(db, number, question, id) <= result }
  claim result == 0 or any id in players { for_range(db, number, question, id) == result }

  largest(roster(db, question.season).map(id => for_range(db, number, question, id)))
}

spec fn largest(prices: [Int]) -> Int {
  claim result >= 0 and every it in prices { it <= result }
  claim result == 0 or any it in prices { it == result }

  last = prices.last() else return 0
  max(largest(prices[..prices.size - 1]), last)
}

pub spec fn charge(db: State, number: Int, question: Question, player_id: Text) -> Int {
  if range_of(db, number, player_id) is none { return for_skip(db, number, question) }
  for_range(db, number, question, player_id)
}

// A skip costs the same as the worst of all the ranges that were saved, or 0 if there are none.
pub proof fn a_skip_costs_the_worst(db: State, number: Int, question: Question, skipper: Text) {
  require db.counts_every_range() and db.questions.row(number) == question
  require db.forecasts.row((number, skipper)) is none

  spec skip = charge(db, number, question, skipper)
  claim every other: Text { for_range(db, number, question, other) <= skip }
  claim skip == 0 or any other: Text {
    db.forecasts.row((number, other)) is not none and for_range(db, number, question, other) == skip
  }
}

// The sum of their charges for the season's scored questions.
pub spec fn total(db: State, season: Int, player_id: Text) -> Int {
  questions(db, season)
    .filter(((_, question)) => question.stage is :scored(_))
    .sum(((number, question)) => charge(db, number, question, player_id))
}

// No total depends on a question that isn't scored.
pub proof fn same_totals(db: State, other: State) {
  require identical(db.forecasts, other.forecasts) and identical(db.players, other.players)
  require every number: Int {
    identical(db.questions.row(number), other.questions.row(number))
      or (db.questions.row(number)?.stage is not some(:scored(_))
        and other.questions.row(number)?.stage is not some(:scored(_)))
  }

  claim every season: Int, id: Text { total(db, season, id) == total(other, season, id) }

  prove every season: Int, id: Text { total(db, season, id) == total(other, season, id) } by {
    spec first = scored(db, season)
    spec second = scored(other, season)
    same_members_sorted(first, second, (a, b) => a.0 < b.0)
    prove every (number, question) in first {
      charge(db, number, question, id) == charge(other, number, question, id)
    } by {
      same_charge(db, other, number, question, id)
    }
  }
}

proof fn same_charge(db: State, other: State, number: Int, question: Question, id: Text) {
  require identical(db.forecasts, other.forecasts) and identical(db.players, other.players)
  claim charge(db, number, question, id) == charge(other, number, question, id)
}

// One more than the number of players whose total is lower.
pub spec fn rank(db: State, season: Int, player_id: Text) -> Int {
  1 + roster(db, season).count(other => total(db, season, other) < total(db, season, player_id))
}
