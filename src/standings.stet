// A season's totals. They're added up from the same sheets that people see, each time they're read.
import server/backend { User }
import ../share/figures { Amount }
import ../share/scoring
import ./questions { Player, Sheet }
import ./ranking
import ./seasons { Season }
import ./state { State }

// What one player has paid, and for what. `above` and `below` count the readings that were above
// and below their range.
pub data Tally {
  total: Amount = 0,
  for_width: Amount = 0,
  for_misses: Amount = 0,
  for_skips: Amount = 0,
  inside: Int = 0,
  above: Int = 0,
  below: Int = 0,
  skipped: Int = 0,
}

// `climb` is how many places they gained on the latest question.
pub data Standing { player: Player, rank: Int, climb: Int, tally: Tally }

pub data Standings { season: Season, scored_count: Int, rows: List<Standing> }

export query table(user: User, db: State, number: Int?) -> Standings {
  season = seasons.find(db, user, number)
  players = questions.players_in(db, user, season.number)
  scored = questions.in_scoring_order(questions.sheets_in(db, user, season.number))
  Standings { season, scored_count: scored.size, rows: rank_players(players, scored) }
}

// Each sheet's entries are in the order of `players`.
pub fn rank_players(players: [Player], scored: [Sheet]) -> List<Standing> {
  tallies = tallies_of(players, scored)
  ranks = ranks_of(tallies)
  earlier = if scored.size > 1 {
    ranks_of(tallies_of(players, scored[..scored.size - 1]))
  } else {
    copy ranks
  }

  rows = List.filled_by(players.size, i => Standing {
    player: players[i],
    rank: ranks[i],
    climb: earlier[i] - ranks[i],
    tally: tallies[i],
  })

  rows.sorted_by(row => row.rank)
}

fn ranks_of(tallies: [Tally]) -> List<Int> { ranking.ranks(tallies.map(tally => tally.total)) }

fn tallies_of(players: [Player], scored: [Sheet]) -> List<Tally> {
  var tallies = List.filled(players.size, Tally {})
  for sheet in scored {
    for i, edit tally in tallies { tally.add(sheet, i) }
  }

  tallies
}

fn Tally.add(edit self, sheet: Sheet, position: Int) {
  entry = sheet.entries[position]
  (:scored(reading), some(cost)) =
    (sheet.stage, entry.cost) else panic("only a scored sheet is added")
  @total += cost
  range = entry.answer?.range else {
    @for_skips += cost
    @skipped += 1
    return
  }

  @for_width += scoring.width(range)
  @for_misses += cost - scoring.width(range)
  if reading > range.high {
    @above += 1
  } else if reading < range.low {
    @below += 1
  } else {
    @inside += 1
  }
}
