// A season's totals. They're added up from the same sheets that people see, each time they're read.
import server/backend { User }
import ../share/figures { Amount }
import ../share/scoring
import ./questions { Player, Sheet }
import ./ranking
import ./seasons { Season }
import ./state { State }

// What one player has paid, and for what. `above` and `below` count the readings that were above
// and below their range.
pub data Tally {
  total: Amount = 0,
  for_width: Amount = 0,
  for_misses: Amount = 0,
  for_skips: Amount = 0,
  inside: Int = 0,
  above: Int = 0,
  below: Int = 0,
  skipped: Int = 0,
}

// `recent_ranks` has their rank after each of the `recent_questions`.
pub data Standing { player: Player, rank: Int, recent_ranks: List<Int>, tally: Tally }

pub data Standings {
  season: Season,
  scored_count: Int,
  recent_questions: List<Int>,
  rows: List<Standing>,
}

const recent_count = 10

export query table(user: User, db: State, number: Int?) -> Standings {
  season = seasons.find(db, user, number)
  players = questions.players_in(db, user, season.number)
  scored = questions.in_scoring_order(questions.sheets_in(db, user, season.number))
  Standings {
    season,
    scored_count: scored.size,
    recent_questions: scored[first_recent(scored)..].map(sheet => sheet.number),
    rows: rank_players(players, scored),
  }
}

fn first_recent(scored: [Sheet]) -> Int { max(0, scored.size - recent_count) }

// Each sheet's entries are in the order of `players`.
pub fn rank_players(players: [Player], scored: [Sheet]) -> List<Standing> {
  var rows = players.map(player => Standing { player, rank: 1, recent_ranks: [], tally: Tally {} })
  for step, sheet in scored {
    for i, edit row in rows { row.tally.add(sheet, i) }
    if step < first_recent(scored) { continue }
    ranks = ranking.ranks(rows.map(row => row.tally.total))
    for i, edit row in rows {
      row.rank = ranks[i]
      row.recent_ranks.push(ranks[i])
    }
  }

  rows.sorted_by(row => row.rank)
}

fn Tally.add(edit self, sheet: Sheet, position: Int) {
  entry = sheet.entries[position]
  (:scored(reading), some(cost)) =
    (sheet.stage, entry.cost) else panic("only a scored sheet is added")
  @total += cost
  range = entry.answer?.range else {
    @for_skips += cost
    @skipped += 1
    return
  }

  @for_width += scoring.width(range)
  @for_misses += cost - scoring.width(range)
  if reading > range.high {
    @above += 1
  } else if reading < range.low {
    @below += 1
  } else {
    @inside += 1
  }
}
