// A season's settled questions.
part proofs/results

import fields
import time
import server/backend { User }
import ../share/figures { Amount, Figure }
import ./owed
import ./questions { Sheet }
import ./seasons { Season }
import ./state { State }

// `reading` is none for a question that was called off.
pub data ResultLine {
  number: Int,
  title: Text,
  date: time.Date?,  // The date that it's about, if a series posted it.
  deadline: Moment,
  unit: Text,
  reading: Figure?,
  best_names: List<Text>,
  best_cost: Amount?,
  your_cost: Amount?,
}

pub ResultLine is fields.Fields

pub data Results { season: Season, lines: List<ResultLine> }

export query list(user: User, db: State, season_number: Int?) -> Results {
  spec wanted = season_number else db.season
  claim succeeds == (wanted == db.season or db.season_names.row(wanted) is not none)
  claim if succeeds {
    every line in result.lines { is_true_line(db, user.id, line) }
  }

  // Nothing is listed from another season, or before it's settled.
  claim if succeeds {
    every line in result.lines {
      db.questions.row(line.number) is some(question)
        and question.season == wanted
        and question.stage is :scored(_) | :called_off(_)
    }
  }

  // No scored question is left out.
  claim if succeeds {
    every number: Int {
      if owed.is_scored_in(db, wanted, number) {
        any line in result.lines { line.number == number }
      }
    }
  }

  season = seasons.find(db, user, season_number)
  sheets = questions.sheets_in(db, user, season.number)
  settled = sheets.filter(sheet => sheet.stage is :scored(_) | :called_off(_))
  prove every sheet in sheets {
    every entry in sheet.entries { entry.player.is_you == (entry.player.id == user.id) }
  }

  prove every sheet in settled { is_true_line(db, user.id, result_line(sheet)) } by {
    line_is_true(db, user.id, sheet)
  }

  lines = settled.map(result_line)

  // Each scored question is followed from its row, through its sheet, to its line.
  prove every number: Int {
    if owed.is_scored_in(db, season.number, number) {
      any line in lines { line.number == number }
    }
  } by {
    prove any (asked, _) in owed.questions(db, season.number) { asked == number }
  }

  Results { season, lines }
}

// Whether it has the question's reading, and the user's own charge if they played in its season.
spec fn is_true_line(db: State, user_id: Text, line: ResultLine) -> Bool {
  question = db.questions.row(line.number) else return false
  :scored(reading) = question.stage else return line.reading is none and line.your_cost is none
  line.reading == reading
    and if db.players.row((question.season, user_id)) is none {
      line.your_cost is none
    } else {
      line.your_cost is some(cost) and cost.units == owed.charge(db, line.number, question, user_id)
    }
}

fn result_line(sheet: Sheet) -> ResultLine {
  answered = sheet.entries.filter(entry => entry.has_answered and entry.cost is not none)
  best_cost = answered.filter_map(entry => entry.cost).min()
  ResultLine {
    number: sheet.number,
    title: sheet.terms.title,
    date: sheet.series_day?.date,
    deadline: sheet.deadline,
    unit: sheet.terms.unit,
    reading: if sheet.stage is :scored(reading) { reading } else { none },
    best_names: answered.filter(entry => entry.cost == best_cost).map(entry => entry.player.name),
    best_cost,
    your_cost: sheet.entries.first_where(entry => entry.player.is_you)?.cost,
  }
}
