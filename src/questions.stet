// The questions, as everyone reads them.
part proofs/questions

import unicode
import server/backend { User }
import ../share/figures { Amount, Figure, Range }
import ../share/scoring
import ../share/terms { Terms, Title }
import ./access
import ./account
import ./forecasts { Answer }
import ./owed
import ./privacy
import ./state { Question, SeriesDay, Stage, State }

pub data Player { id: Text, name: Text, is_you: Bool }

// One player's line on a question. `answer` is also none while it's hidden, and `cost` is none
// until there's a reading.
pub data Entry { player: Player, has_answered: Bool, answer: Answer?, cost: Amount? = none }

pub data Recorded { value: Figure, lead_name: Text, at: Moment }

pub data CalledOff { lead_name: Text, at: Moment }

pub data Sheet {
  key number: Int,
  terms: Terms,
  deadline: Moment,
  series_day: SeriesDay?,
  stage: Stage,
  shows_ranges: Bool,
  entries: List<Entry>,
  readings: List<Recorded>,
  called_off: CalledOff?,
  may_answer: Bool,
  may_judge: Bool,
  must_stand_aside: Bool,  // They could judge it, if they weren't in the standings.
}

// Whether the sheet has the saved question, and a true entry for each of its season's players.
pub spec fn is_true_sheet(db: State, sheet: Sheet) -> Bool {
  db.questions.row(sheet.number) is some(question)
    and (sheet.terms, sheet.deadline, sheet.stage)
      == (question.terms, question.deadline, question.stage)
    and sheet.series_day == question.series_day
    and sheet.shows_ranges == privacy.is_on_show(db, sheet.number)
    and is_roster(db, question.season, sheet.entries.map(entry => entry.player))
    and every entry in sheet.entries { is_true_entry(db, sheet.number, question, entry) }
}

// Whether it has that player's own range, once ranges are shown, and their own charge.
pub spec fn is_true_entry(db: State, number: Int, question: Question, entry: Entry) -> Bool {
  is_own = entry.answer?.range == owed.range_of(db, number, entry.player.id)
  if entry.has_answered != (db.forecasts.row((number, entry.player.id)) is not none) {
    return false
  }

  match question.stage {
    :scored(_) => is_own
      and entry.cost is some(cost)
      and cost.units == owed.charge(db, number, question, entry.player.id)
    else => entry.cost is none
      and (is_own or (entry.answer is none and not privacy.is_on_show(db, number)))
  }
}

pub spec fn is_roster(db: State, season: Int, players: [Player]) -> Bool {
  is_permutation(players.map(player => player.id), owed.roster(db, season))
}

export query one(user: User, db: State, number: Int) -> Sheet {
  claim succeeds == (db.questions.row(number) is not none)
  claim if succeeds { result.number == number and is_true_sheet(db, result) }

  // Each has their own reasoning too, and you get your own answer back while it's open.
  claim if succeeds {
    every entry in result.entries {
      entry.answer == forecasts.answer_of(db, user, number, entry.player.id)
    }
  }

  question = access.question(db, user, number)
  sheet_for(db, user, number, question, players_in(db, user, question.season))
}

// A question that's under way. A whole season's may be, so this has nothing for each player.
pub data Card {
  key number: Int,
  terms: Terms,
  deadline: Moment,
  series_day: SeriesDay?,
  stage: Stage,
  your_range: Range?,
  turnout: Turnout,
  may_answer: Bool,
  may_judge: Bool,
  must_stand_aside: Bool,
}

pub data Turnout { answered: Int, players: Int }

// Whether the card has the saved question, the user's own range, and how many players have one.
spec fn is_true_card(db: State, user: User, card: Card) -> Bool {
  db.questions.row(card.number) is some(question)
    and (card.terms, card.deadline, card.stage)
      == (question.terms, question.deadline, question.stage)
    and card.series_day == question.series_day
    and card.your_range == owed.range_of(db, card.number, user.id)
    and card.turnout.players == owed.roster(db, question.season).size
    and card.turnout.answered == owed.roster(db, question.season)
      .count(id => db.forecasts.row((card.number, id)) is not none)
}

// `under_way` has the open questions and then those that await a reading, each by deadline.
pub data Board { under_way: List<Card>, latest_result: Sheet?, series_titles: Map<Int, Title> }

export query board(user: User, db: State) -> Board {
  claim succeeds and every card in result.under_way { is_true_card(db, user, card) }
  claim if succeeds and result.latest_result is some(sheet) { is_true_sheet(db, sheet) }

  // Nobody pays for skipping a question that the first screen left out.
  claim every (number, question) in owed.questions(db, db.season) {
    if succeeds and question.stage is :open | :closed {
      any card in result.under_way { card.number == number }
    }
  }

  under_way = cards_in(db, user, db.season)
    .filter(card => card.stage is :open | :closed)
    .sorted_by(card => (card.stage is :closed, card.deadline))

  series_titles = Map.of(
    access.series(db, user, db.season),
    ((number, series)) => (number, series.plan.terms.title),
  )
  Board { under_way, latest_result: latest_result(db, user, db.season), series_titles }
}

fn cards_in(db: State, user: User, season: Int) -> List<Card> {
  claim result.map(card => card.number) == owed.questions(db, season).map(((number, _)) => number)
  claim every card in result { is_true_card(db, user, card) }
  claim every i, (number, question) in owed.questions(db, season) {
    identical(result[i], card_for(db, user, number, question, access.players(db, user, season)))
  }

  player_ids = access.players(db, user, season)
  access.questions(db, user, season)
    .map(((number, question)) => { card_for(db, user, number, question, player_ids) })
}

fn card_for(db: State, user: User, number: Int, question: Question, player_ids: [Text]) -> Card {
  proved require db.questions.row(number) == question
    and player_ids == owed.roster(db, question.season)
  claim result.number == number and is_true_card(db, user, result)

  Card {
    number,
    terms: question.terms,
    deadline: question.deadline,
    series_day: question.series_day,
    stage: question.stage,
    your_range: access.forecast(db, user, number, user.id)?.range,
    turnout: Turnout {
      answered: player_ids.count(id => access.has_answered(db, user, number, id)),
      players: player_ids.size,
    },
    may_answer: access.may_answer(user.role),
    may_judge: access.may_judge(db, user, number),
    must_stand_aside: access.must_stand_aside(db, user, question.season),
  }
}

// The sheet of the question that was last to get its first reading.
fn latest_result(db: State, user: User, season: Int) -> Sheet? {
  claim if result is some(sheet) { is_true_sheet(db, sheet) }

  (number, question) = try last_scored(access.questions(db, user, season))
  sheet_for(db, user, number, question, players_in(db, user, season))
}

fn last_scored(asked: [(Int, Question)]) -> (Int, Question)? {
  claim if result is some(found) { asked.has(found) }

  scored = asked.filter(((_, question)) => question.stage is :scored(_))
  scored.sorted_by(((_, question)) => question.readings[0].at).last()
}

// In order of name.
pub fn players_in(db: State, user: User, season: Int) -> List<Player> {
  claim is_roster(db, season, result)
  claim every player in result { player.is_you == (player.id == user.id) }

  players = access.players(db, user, season)
    .map(id => Player { id, name: account.name_of(db, id), is_you: id == user.id })
  spec by_id = players
  by_name = players.sorted_by(player => unicode.name_key(player.name))
  proof permutation_map(by_name, by_id, player => player.id)
  by_name
}

fn sheet_for(db: State, user: User, number: Int, question: Question, players: [Player]) -> Sheet {
  proved require db.questions.row(number) == question and is_roster(db, question.season, players)
  claim result.number == number and is_true_sheet(db, result)
  claim result.entries.map(entry => entry.player) == players
  claim every entry in result.entries {
    entry.answer == forecasts.answer_of(db, user, number, entry.player.id)
  }

  entries = players.map(player => Entry {
    player,
    has_answered: access.has_answered(db, user, number, player.id),
    answer: forecasts.answer_of(db, user, number, player.id),
  })

  proof if question.stage is :scored(reading) {
    charges_are_owed(
      db,
      number,
      question,
      reading,
      players.map(player => player.id),
      entries.map(entry => entry.answer?.range),
    )
  }

  Sheet {
    number,
    terms: question.terms,
    deadline: question.deadline,
    series_day: question.series_day,
    stage: question.stage,
    shows_ranges: question.shows_ranges(),
    entries: charged(entries, question),
    readings: question.readings.map(reading => Recorded {
      value: reading.value,
      lead_name: account.name_of(db, reading.lead_id),
      at: reading.at,
    }),
    called_off: question.call_off.map(made => CalledOff {
      lead_name: account.name_of(db, made.lead_id),
      at: made.at,
    }),
    may_answer: access.may_answer(user.role),
    may_judge: access.may_judge(db, user, number),
    must_stand_aside: question.stage is not :called_off(_)
      and access.must_stand_aside(db, user, question.season),
  }
}

// Costs are never saved, so a corrected reading can't leave one behind.
fn charged(take entries: List<Entry>, question: Question) -> List<Entry> {
  claim result.size == (old entries).size
  claim every i, entry in result { entry == Entry { ..(old entries)[i], cost: entry.cost } }
  claim if question.stage is :scored(reading) {
    result.map(entry => entry.cost)
      == scoring.charges(
        (old entries).map(entry => entry.answer?.range),
        reading,
        question.terms.multiple,
      ).map(cost => some(cost))
  } else {
    result == old entries
  }

  :scored(reading) = question.stage else return entries
  ranges = entries.map(entry => entry.answer?.range)
  for i, cost in scoring.charges(ranges, reading, question.terms.multiple) {
    entries[i].cost = cost
  }

  entries
}
