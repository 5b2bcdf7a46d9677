// A season's settled questions.
import fields
import server/backend { User }
import ../share/figures { Amount, Figure }
import ./questions { Sheet }
import ./seasons { Season }
import ./state { State }

// `reading` is none for a question that was called off.
pub data ResultLine {
  number: Int,
  title: Text,
  deadline: Moment,
  unit: Text,
  reading: Figure?,
  best_names: List<Text>,
  best_cost: Amount?,
  your_cost: Amount?,
}

pub ResultLine is fields.Fields

pub data Results { season: Season, lines: List<ResultLine> }

export query list(user: User, db: State, season_number: Int?) -> Results {
  season = seasons.find(db, user, season_number)
  sheets = questions.sheets_in(db, user, season.number)
  settled = sheets.filter(sheet => sheet.stage is :scored(_) | :called_off(_))
  Results { season, lines: settled.map(result_line) }
}

fn result_line(sheet: Sheet) -> ResultLine {
  answered = sheet.entries.filter(entry => entry.has_answered and entry.cost is not none)
  best_cost = answered.filter_map(entry => entry.cost).min()
  ResultLine {
    number: sheet.number,
    title: sheet.terms.title,
    deadline: sheet.deadline,
    unit: sheet.terms.unit,
    reading: if sheet.stage is :scored(reading) { reading } else { none },
    best_names: answered.filter(entry => entry.cost == best_cost).map(entry => entry.player.name),
    best_cost,
    your_cost: sheet.entries.first_where(entry => entry.player.is_you)?.cost,
  }
}
