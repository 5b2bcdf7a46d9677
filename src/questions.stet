// The questions, as everyone reads them.
part proofs/questions

import unicode
import server/backend { User }
import ../share/figures { Amount, Figure, Range }
import ../share/scoring
import ../share/terms { Terms, Title }
import ./access
import ./account
import ./forecasts { Answer }
import ./owed
import ./privacy
import ./state { Question, SeriesDay, Stage, State }

pub data Player { id: Text, name: Text, is_you: Bool }

// One player's line on a question. `answer` is also none while it's hidden, and `cost` is none
// until there's a reading.
pub data Entry { player: Player, has_answered: Bool, answer: Answer?, cost: Amount? = none }

pub data Recorded { value: Figure, lead_name: Text, at: Moment }

pub data CalledOff { lead_name: Text, at: Moment }

pub data Sheet {
  key number: Int,
  terms: Terms,
  deadline: Moment,
  series_day: SeriesDay?,
  stage: Stage,
  shows_ranges: Bool,
  entries: List<Entry>,
  readings: List<Recorded>,
  called_off: CalledOff?,
  may_answer: Bool,
  may_judge: Bool,
  must_stand_aside: Bool,  // They could judge it, if they weren't in the standings.
}

// Whether the sheet has the saved question, and a true entry for each of its season's players.
pub spec fn is_true_sheet(db: State, sheet: Sheet) -> Bool {
  db.questions.row(sheet.number) is some(question)
    and (sheet.terms, sheet.deadline, sheet.stage)
      == (question.terms, question.deadline, question.stage)
    and sheet.series_day == question.series_day
    and sheet.shows_ranges == privacy.is_on_show(db, sheet.number)
    and is_roster(db, question.season, sheet.entries.map(entry => entry.player))
    and every entry in sheet.entries { is_true_entry(db, sheet.number, question, entry) }
}

// Whether it has that player's own range, once ranges are shown, and their own charge.
pub spec fn is_true_entry(db: State, number: Int, question: Question, entry: Entry) -> Bool {
  is_own = entry.answer?.range == owed.range_of(db, number, entry.player.id)
  if entry.has_answered != (db.forecasts.row((number, entry.player.id)) is not none) {
    return false
  }

  match question.stage {
    :scored(_) => is_own
      and entry.cost is some(cost)
      and cost.units == owed.charge(db, number, question, entry.player.id)
    else => entry.cost is none
      and (is_own or (entry.answer is none and not privacy.is_on_show(db, number)))
  }
}

pub spec fn is_roster(db: State, season: Int, players: [Player]) -> Bool {
  is_permutation(players.map(player => player.id), owed.roster(db, season))
}

export query one(user: User, db: State, number: Int) -> Sheet {
  claim succeeds == (db.questions.row(number) is not none)
  claim if succeeds { result.number == number and is_true_sheet(db, result) }

  // Each has their own reasoning too, and you get your own answer back while it's open.
  claim if succeeds {
    every entry in result.entries {
      entry.answer == forecasts.answer_of(db, user, number, entry.player.id)
    }
  }

  question = access.question(db, user, number)
  sheet_for(db, user, number, question, players_in(db, user, question.season))
}

// `under_way` has the open questions and then those that await a reading, each by deadline.
pub data Board { under_way: List<Sheet>, latest_result: Sheet?, series_titles: Map<Int, Title> }

export query board(user: User, db: State) -> Board {
  claim succeeds and every sheet in result.under_way { is_true_sheet(db, sheet) }
  claim if succeeds and result.latest_result is some(sheet) { is_true_sheet(db, sheet) }

  // Nobody pays for skipping a question that the first screen left out.
  claim every (number, question) in owed.questions(db, db.season) {
    if succeeds and question.stage is :open | :closed {
      any sheet in result.under_way { sheet.number == number }
    }
  }

  sheets = sheets_in(db, user, db.season)
  under_way = sheets
    .filter(sheet => sheet.stage is :open | :closed)
    .sorted_by(sheet => (sheet.stage is :closed, sheet.deadline))

  series_titles = Map.of(
    access.series(db, user, db.season),
    ((number, series)) => (number, series.plan.terms.title),
  )
  Board { under_way, latest_result: in_scoring_order(sheets).last(), series_titles }
}

pub fn sheets_in(db: State, user: User, season: Int) -> List<Sheet> {
  claim result.map(sheet => sheet.number) == owed.questions(db, season).map(((number, _)) => number)
  claim every sheet in result {
    is_true_sheet(db, sheet)
      and sheet.entries.map(entry => entry.player) == players_in(db, user, season)
  }

  claim every i, (number, question) in owed.questions(db, season) {
    identical(result[i], sheet_for(db, user, number, question, players_in(db, user, season)))
  }

  players = players_in(db, user, season)
  access.questions(db, user, season)
    .map(((number, question)) => { sheet_for(db, user, number, question, players) })
}

// Just the scored sheets, by when each got its first reading.
pub fn in_scoring_order(take sheets: List<Sheet>) -> List<Sheet> {
  claim is_permutation(result, (old sheets).filter(sheet => sheet.stage is :scored(_)))

  sheets.retain(sheet => sheet.stage is :scored(_))
  sheets.sort_by(sheet => sheet.readings[0].at)
  sheets
}

// In order of name.
pub fn players_in(db: State, user: User, season: Int) -> List<Player> {
  claim is_roster(db, season, result)
  claim every player in result { player.is_you == (player.id == user.id) }

  players = access.players(db, user, season)
    .map(id => Player { id, name: account.name_of(db, id), is_you: id == user.id })
  spec by_id = players
  by_name = players.sorted_by(player => unicode.name_key(player.name))
  proof permutation_map(by_name, by_id, player => player.id)
  by_name
}

fn sheet_for(db: State, user: User, number: Int, question: Question, players: [Player]) -> Sheet {
  proved require db.questions.row(number) == question and is_roster(db, question.season, players)
  claim result.number == number and is_true_sheet(db, result)
  claim result.entries.map(entry => entry.player) == players
  claim every entry in result.entries {
    entry.answer == forecasts.answer_of(db, user, number, entry.player.id)
  }

  entries = players.map(player => Entry {
    player,
    has_answered: access.has_answered(db, user, number, player.id),
    answer: forecasts.answer_of(db, user, number, player.id),
  })

  proof if question.stage is :scored(reading) {
    charges_are_owed(
      db,
      number,
      question,
      reading,
      players.map(player => player.id),
      entries.map(entry => entry.answer?.range),
    )
  }

  Sheet {
    number,
    terms: question.terms,
    deadline: question.deadline,
    series_day: question.series_day,
    stage: question.stage,
    shows_ranges: question.shows_ranges(),
    entries: charged(entries, question),
    readings: question.readings.map(reading => Recorded {
      value: reading.value,
      lead_name: account.name_of(db, reading.lead_id),
      at: reading.at,
    }),
    called_off: question.call_off.map(made => CalledOff {
      lead_name: account.name_of(db, made.lead_id),
      at: made.at,
    }),
    may_answer: access.may_answer(user.role),
    may_judge: access.may_judge(db, user, number),
    must_stand_aside: question.stage is not :called_off(_)
      and access.must_stand_aside(db, user, question.season),
  }
}

// Costs are never saved, so a corrected reading can't leave one behind.
fn charged(take entries: List<Entry>, question: Question) -> List<Entry> {
  claim result.size == (old entries).size
  claim every i, entry in result { entry == Entry { ..(old entries)[i], cost: entry.cost } }
  claim if question.stage is :scored(reading) {
    result.map(entry => entry.cost)
      == scoring.charges(
        (old entries).map(entry => entry.answer?.range),
        reading,
        question.terms.multiple,
      ).map(cost => some(cost))
  } else {
    result == old entries
  }

  :scored(reading) = question.stage else return entries
  ranges = entries.map(entry => entry.answer?.range)
  for i, cost in scoring.charges(ranges, reading, question.terms.multiple) {
    entries[i].cost = cost
  }

  entries
}
