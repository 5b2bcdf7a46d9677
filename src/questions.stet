// The questions, as everyone reads them. A card has a question in brief, and a sheet adds a line
// for each player.
part proofs/questions

import server/backend { User }
import ../share/figures { Amount, Figure, Range }
import ../share/scoring
import ../share/terms { Terms }
import ./access
import ./forecasts { Answer }
import ./owed
import ./players { Player, is_roster, players_in }
import ./privacy
import ./signatures { Signed }
import ./state { Question, SeriesDay, Stage, State }

// ## Cards

// A whole season's questions may be sent at once, so this has nothing for each player.
pub data Card {
  key number: Int,
  terms: Terms,
  deadline: Moment,
  series_day: SeriesDay?,
  stage: Stage,
  your_range: Range?,
  turnout: Turnout,
  may_answer: Bool,
  may_judge: Bool,
  must_stand_aside: Bool,  // They could judge it, if they weren't in the standings.
}

pub data Turnout { answered: Int, players: Int }

// Whether the card has the saved question, the user's own range, and how many players have one.
pub spec fn is_true_card(db: State, user: User, card: Card) -> Bool {
  db.questions.row(card.number) is some(question)
    and (card.terms, card.deadline, card.stage)
      == (question.terms, question.deadline, question.stage)
    and card.series_day == question.series_day
    and card.your_range == owed.range_of(db, card.number, user.id)
    and card.turnout.players == owed.roster(db, question.season).size
    and card.turnout.answered == owed.roster(db, question.season)
      .count(id => db.forecasts.row((card.number, id)) is not none)
}

pub fn card_for(
  db: State,
  user: User,
  number: Int,
  question: Question,
  player_ids: [Text],
) -> Card {
  proved require db.questions.row(number) == question
    and player_ids == owed.roster(db, question.season)
  claim result.number == number and is_true_card(db, user, result)

  Card {
    number,
    terms: question.terms,
    deadline: question.deadline,
    series_day: question.series_day,
    stage: question.stage,
    your_range: access.forecast(db, user, number, user.id)?.range,
    turnout: Turnout {
      answered: player_ids.count(id => access.has_answered(db, user, number, id)),
      players: player_ids.size,
    },
    may_answer: access.may_answer(user.role),
    may_judge: access.may_judge(db, user, number),
    must_stand_aside: question.stage is not :called_off(_)
      and access.must_stand_aside(db, user, question.season),
  }
}

// ## Sheets

pub data Sheet {
  card: Card,
  shows_ranges: Bool,
  entries: List<Entry>,
  readings: List<Recorded>,
  called_off: Signed?,
}

// One player's line on a question. `answer` is also none while it's hidden, and `cost` is none
// until there's a reading.
pub data Entry { player: Player, has_answered: Bool, answer: Answer?, cost: Amount? = none }

pub data Recorded { value: Figure, signed: Signed }

// Whether the sheet has a true card, and a true entry for each of its season's players.
pub spec fn is_true_sheet(db: State, user: User, sheet: Sheet) -> Bool {
  number = sheet.card.number
  is_true_card(db, user, sheet.card)
    and db.questions.row(number) is some(question)
    and sheet.shows_ranges == privacy.is_on_show(db, number)
    and is_roster(db, question.season, sheet.entries.map(entry => entry.player))
    and every entry in sheet.entries { is_true_entry(db, number, question, entry) }
}

// Whether it has that player's own range, once ranges are shown, and their own charge.
pub spec fn is_true_entry(db: State, number: Int, question: Question, entry: Entry) -> Bool {
  is_own = entry.answer?.range == owed.range_of(db, number, entry.player.id)
  if entry.has_answered != (db.forecasts.row((number, entry.player.id)) is not none) {
    return false
  }

  match question.stage {
    :scored(_) => is_own
      and entry.cost is some(cost)
      and cost.units == owed.charge(db, number, question, entry.player.id)
    else => entry.cost is none
      and (is_own or (entry.answer is none and not privacy.is_on_show(db, number)))
  }
}

export query one(user: User, db: State, number: Int) -> Sheet {
  claim succeeds == (db.questions.row(number) is not none)
  claim if succeeds {
    result.card.number == number and is_true_sheet(db, user, result)
  }

  // Each has their own reasoning too, and you get your own answer back while it's open.
  claim if succeeds {
    every entry in result.entries {
      entry.answer == forecasts.answer_of(db, user, number, entry.player.id)
    }
  }

  question = access.question(db, user, number)
  sheet_for(db, user, number, question, players_in(db, user, question.season))
}

pub fn sheet_for(
  db: State,
  user: User,
  number: Int,
  question: Question,
  players: [Player],
) -> Sheet {
  proved require db.questions.row(number) == question and is_roster(db, question.season, players)
  claim result.card.number == number and is_true_sheet(db, user, result)
  claim result.entries.map(entry => entry.player) == players
  claim every entry in result.entries {
    entry.answer == forecasts.answer_of(db, user, number, entry.player.id)
  }

  entries = players.map(player => {
    answer = forecasts.answer_of(db, user, number, player.id)
    has_answered = answer is not none or access.has_answered(db, user, number, player.id)
    Entry { player, has_answered, answer }
  })

  proof if question.stage is :scored(reading) {
    charges_are_owed(
      db,
      number,
      question,
      reading,
      players.map(player => player.id),
      entries.map(entry => entry.answer?.range),
    )
  }

  Sheet {
    card: card_for(db, user, number, question, access.players(db, user, question.season)),
    shows_ranges: question.shows_ranges(),
    entries: charged(entries, question),
    readings: question.readings.map(reading => Recorded {
      value: reading.value,
      signed: signatures.signed(db, reading.signature()),
    }),
    called_off: question.call_off.map(made => signatures.signed(db, made.signature())),
  }
}

// Costs are never saved, so a corrected reading can't leave one behind.
fn charged(take entries: List<Entry>, question: Question) -> List<Entry> {
  claim result.size == (old entries).size
  claim every i, entry in result { entry == Entry { ..(old entries)[i], cost: entry.cost } }
  claim if question.stage is :scored(reading) {
    result.map(entry => entry.cost)
      == scoring.charges(
        (old entries).map(entry => entry.answer?.range),
        reading,
        question.terms.multiple,
      ).map(cost => some(cost))
  } else {
    result == old entries
  }

  :scored(reading) = question.stage else return entries
  ranges = entries.map(entry => entry.answer?.range)
  for i, cost in scoring.charges(ranges, reading, question.terms.multiple) {
    entries[i].cost = cost
  }

  entries
}
