// A season's settled questions.
import fields
import time
import server/backend { User }
import ../share/figures { Amount, Figure }
import ./access
import ./owed
import ./players { Player, is_listed, is_roster, players_in }
import ./rounds { Mark, Round }
import ./seasons { Season }
import ./state { Question, State }

// `reading` is none for a question that was called off.
pub data ResultLine {
  number: Int,
  title: Text,
  date: time.Date?,  // The date that it's about, if a series posted it.
  deadline: Moment,
  unit: Text,
  reading: Figure?,
  best: List<Int>,  // Who gave the best answer, as positions in the results' `names`.
  best_cost: Amount?,
  your_cost: Amount?,
}

pub ResultLine is fields.Fields

// Each player's name is sent once, since they may all tie on every question.
pub data Results { season: Season, names: List<Text>, lines: List<ResultLine> }

export query list(user: User, db: State, season_number: Int?) -> Results {
  spec wanted = season_number else db.season
  claim succeeds == (wanted == db.season or db.season_names.row(wanted) is not none)
  claim if succeeds {
    every line in result.lines { is_true_line(db, user.id, line) }
  }

  // Nothing is listed from another season, or before it's settled.
  claim if succeeds {
    every line in result.lines {
      db.questions.row(line.number) is some(question)
        and question.season == wanted
        and question.stage is :scored(_) | :called_off(_)
    }
  }

  // No scored question is left out.
  claim if succeeds {
    every number: Int {
      if owed.is_scored_in(db, wanted, number) {
        any line in result.lines { line.number == number }
      }
    }
  }

  season = seasons.find(db, user, season_number)
  players = players_in(db, user, season.number)
  you = players.find_where(player => player.id == user.id)
  settled = access.questions(db, user, season.number)
    .filter(((_, question)) => question.stage is :scored(_) | :called_off(_))

  lines = settled.map(((number, question)) => {
    result_line(number, question, rounds.round_for(db, user, number, question, players), you)
  })

  Results { season, names: players.map(player => player.name), lines }
}

// Whether it has the question's reading, and the user's own charge if they played in its season.
spec fn is_true_line(db: State, user_id: Text, line: ResultLine) -> Bool {
  question = db.questions.row(line.number) else return false
  :scored(reading) = question.stage else return line.reading is none and line.your_cost is none
  line.reading == reading
    and if db.players.row((question.season, user_id)) is none {
      line.your_cost is none
    } else {
      line.your_cost is some(cost) and cost.units == owed.charge(db, line.number, question, user_id)
    }
}

// A question that was called off has no round. `you` is the reader's position among the players, if
// they're one.
fn result_line(number: Int, question: Question, round: Round?, you: Int?) -> ResultLine {
  marks: [Mark] = if round is some(scored) { scored.marks } else { [] }
  best_cost = marks.filter(mark => mark.range is not none).map(mark => mark.cost).min()
  var best = List<Int>()
  for i, mark in marks {
    if mark.range is not none and best_cost == mark.cost { best.push(i) }
  }

  ResultLine {
    number,
    title: question.terms.title,
    date: question.series_day?.date,
    deadline: question.deadline,
    unit: question.terms.unit,
    reading: round?.reading,
    best,
    best_cost,
    your_cost: if you is some(position) { marks.get(position)?.cost } else { none },
  }
}
