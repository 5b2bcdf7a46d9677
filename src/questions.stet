// The questions, as everyone reads them.
import unicode
import server/backend { User }
import ../share/figures { Amount, Figure }
import ../share/scoring
import ../share/terms { Terms }
import ./access
import ./account
import ./forecasts { Answer }
import ./state { Question, Stage, State }

pub data Player { id: Text, name: Text, is_you: Bool }

// One player's line on a question. `answer` is also none while it's hidden, and `cost` is none
// until there's a reading.
pub data Entry { player: Player, has_answered: Bool, answer: Answer?, cost: Amount? = none }

pub data Recorded { value: Figure, lead_name: Text, at: Moment }

pub data Sheet {
  key number: Int,
  terms: Terms,
  deadline: Moment,
  stage: Stage,
  entries: List<Entry>,
  readings: List<Recorded>,
  may_answer: Bool,
  may_judge: Bool,
}

export query one(user: User, db: State, number: Int) -> Sheet {
  question = access.question(db, user, number)
  sheet_for(db, user, number, question, players_in(db, user, question.season))
}

// `under_way` has the open questions and then those that await a reading, each by deadline.
pub data Board { under_way: List<Sheet>, latest_result: Sheet? }

export query board(user: User, db: State) -> Board {
  sheets = sheets_in(db, user, db.season)
  under_way = sheets
    .filter(sheet => sheet.stage is :open | :closed)
    .sorted_by(sheet => (sheet.stage is :closed, sheet.deadline))

  Board { under_way, latest_result: in_scoring_order(sheets).last() }
}

pub fn sheets_in(db: State, user: User, season: Int) -> List<Sheet> {
  players = players_in(db, user, season)
  access.questions(db, user, season)
    .map(((number, question)) => { sheet_for(db, user, number, question, players) })
}

// Just the scored sheets, by when each got its first reading.
pub fn in_scoring_order(take sheets: List<Sheet>) -> List<Sheet> {
  sheets.retain(sheet => sheet.stage is :scored(_))
  sheets.sort_by(sheet => sheet.readings[0].at)
  sheets
}

// In order of name.
pub fn players_in(db: State, user: User, season: Int) -> List<Player> {
  access.players(db, user, season)
    .map(id => Player { id, name: account.name_of(db, id), is_you: id == user.id })
    .sorted_by(player => unicode.name_key(player.name))
}

fn sheet_for(db: State, user: User, number: Int, question: Question, players: [Player]) -> Sheet {
  entries = players.map(player => Entry {
    player,
    has_answered: access.has_answered(db, user, number, player.id),
    answer: forecasts.answer_of(db, user, number, player.id),
  })

  Sheet {
    number,
    terms: question.terms,
    deadline: question.deadline,
    stage: question.stage,
    entries: charged(entries, question),
    readings: question.readings.map(reading => Recorded {
      value: reading.value,
      lead_name: account.name_of(db, reading.lead_id),
      at: reading.at,
    }),
    may_answer: access.may_answer(user.role),
    may_judge: access.may_judge(db, user, number),
  }
}

// Costs are never saved, so a corrected reading can't leave one behind.
fn charged(take entries: List<Entry>, question: Question) -> List<Entry> {
  :scored(reading) = question.stage else return entries
  ranges = entries.map(entry => entry.answer?.range)
  for i, cost in scoring.charges(ranges, reading, question.terms.multiple) {
    entries[i].cost = cost
  }

  entries
}
