// One player's record in a season, question by question.
import calls
import fields
import time
import server/backend { User }
import ../share/figures { Amount, Figure, Multiple, Range }
import ./owed
import ./rounds { Round }
import ./seasons { Season }
import ./standings { Standing, Totals }
import ./state { State }

// `range` is none for a skip. `reach` is the farthest that anyone's range got from the reading,
// which gives a scale to draw this one on.
pub data RecordLine {
  number: Int,
  title: Text,
  date: time.Date?,  // The date that it's about, if a series posted it.
  deadline: Moment,
  unit: Text,
  multiple: Multiple,
  range: Range?,
  reading: Figure,
  reach: Amount,
  cost: Amount,
}

pub RecordLine is fields.Fields

pub data Record { season: Season, standing: Standing, player_count: Int, lines: List<RecordLine> }

export query of_player(user: User, db: State, player_id: Text, season_number: Int?) -> Record {
  spec asked = season_number else db.season
  claim succeeds
    == ((asked == db.season or db.season_names.row(asked) is not none)
      and db.players.row((asked, player_id)) is not none)
  claim if succeeds {
    result.standing.player.id == player_id
      and result.standing.tally.total.units == owed.total(db, asked, player_id)
      and result.standing.rank == owed.rank(db, asked, player_id)
      and every line in result.lines { is_true_line(db, player_id, line) }
  }

  // It has a line for each of the season's scored questions, and for no other.
  claim if succeeds {
    every number: Int {
      (any line in result.lines { line.number == number }) == owed.is_scored_in(db, asked, number)
    }
  }

  season = seasons.find(db, user, season_number)
  Totals { players, scored, rows } = standings.add_up(db, user, season.number)
  standing = rows.first_where(row => row.player.id == player_id)
    else fail calls.not_found("They didn't play in that season.")

  prove db.players.row((season.number, player_id)) is not none
  position = players.find_where(player => player.id == player_id)
    else panic("the standings have a row for each player")
  lines = scored.map(round => record_line(round, position))
  Record { season, standing, player_count: rows.size, lines }
}

// Whether it has the question's reading, and that player's own range and charge.
spec fn is_true_line(db: State, player_id: Text, line: RecordLine) -> Bool {
  db.questions.row(line.number) is some(question)
    and question.stage == :scored(line.reading)
    and line.range == owed.range_of(db, line.number, player_id)
    and line.cost.units == owed.charge(db, line.number, question, player_id)
}

fn record_line(round: Round, position: Int) -> RecordLine {
  Round { number, question, reading, marks } = round
  ranges = marks.filter_map(mark => mark.range)
  RecordLine {
    number,
    title: question.terms.title,
    date: question.series_day?.date,
    deadline: question.deadline,
    unit: question.terms.unit,
    multiple: question.terms.multiple,
    range: marks[position].range,
    reading,
    reach: ranges.map(range => max(reading - range.low, range.high - reading)).max() else 0,
    cost: marks[position].cost,
  }
}
