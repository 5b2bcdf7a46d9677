// A season's totals. They're added up from its rounds each time they're read.
part proofs/standings

import server/backend { User }
import ../share/figures { Amount }
import ../share/scoring
import ./access
import ./owed
import ./players { Player, is_roster, players_in }
import ./ranking
import ./rounds { Round }
import ./seasons { Scores, Season }
import ./state { State }

// What one player has paid, and for what. `above` and `below` count the readings that were above
// and below their range.
pub data Tally {
  total: Amount = 0,
  for_width: Amount = 0,
  for_misses: Amount = 0,
  for_skips: Amount = 0,
  inside: Int = 0,
  above: Int = 0,
  below: Int = 0,
  skipped: Int = 0,
}

// `recent_ranks` has their rank after each of the `recent_questions`.
pub data Standing { player: Player, rank: Int, recent_ranks: List<Int>, tally: Tally }

pub data Standings {
  season: Season,
  scores: Scores,
  scored_count: Int,
  recent_questions: List<Int>,
  rows: List<Standing>,
  must_stand_aside: Bool,  // The reader is a lead, but can't finish a season that they play in.
}

const recent_count = 10

export query table(user: User, db: State, number: Int?) -> Standings {
  spec asked = number else db.season
  claim succeeds == (asked == db.season or db.season_names.row(asked) is not none)
  claim if succeeds {
    result.season.number == asked
      and result.scores == seasons.scores(db, asked)
      and are_true_standings(db, asked, result.rows)
  }

  // Nobody is ranked or listed behind someone who paid more, or ranked behind an equal.
  claim if succeeds {
    every i, first in result.rows {
      every second in result.rows[i..] {
        first.tally.total <= second.tally.total
          and (first.rank < second.rank) == (first.tally.total < second.tally.total)
          and first.rank <= second.rank
      }
    }
  }

  season = seasons.find(db, user, number)
  Totals { scored, rows, .. } = add_up(db, user, season.number)
  Standings {
    season,
    scores: seasons.scores(db, season.number),
    scored_count: scored.size,
    recent_questions: scored[first_recent(scored)..].map(round => round.number),
    rows,
    must_stand_aside: access.must_stand_aside(db, user, season.number),
  }
}

// Whether each of the season's players has one row, with the total and the rank that they're due.
pub spec fn are_true_standings(db: State, season: Int, rows: [Standing]) -> Bool {
  is_roster(db, season, rows.map(row => row.player)) and every row in rows {
    row.tally.total.units == owed.total(db, season, row.player.id)
      and row.rank == owed.rank(db, season, row.player.id)
  }
}

// A season's players, its rounds in scoring order, and the standings that those add up to.
pub data Totals { players: List<Player>, scored: List<Round>, rows: List<Standing> }

pub fn add_up(db: State, user: User, season: Int) -> Totals {
  claim is_roster(db, season, result.players)
  claim every round in result.scored {
    rounds.is_true_round(db, result.players, round) and owed.is_scored_in(db, season, round.number)
  }

  claim every number: Int {
    if owed.is_scored_in(db, season, number) {
      any round in result.scored { round.number == number }
    }
  }

  claim are_true_standings(db, season, result.rows) and is_ranked(result.rows)

  players = players_in(db, user, season)
  scored = rounds.in_season(db, user, season, players)
  rows = rank_players(players, scored)
  prove every i, player in players { paid(scored, i) == owed.total(db, season, player.id) } by {
    paid_is_owed(db, season, players, scored, i)
  }

  proof ranks_are_owed(db, season, players, rows)
  Totals { players, scored, rows }
}

// Whether the rows are in order of total, and each rank counts the lower totals.
pub spec fn is_ranked(rows: [Standing]) -> Bool {
  every i, row in rows {
    row.rank == 1 + rows.count(other => other.tally.total < row.tally.total)
      and every later in rows[i..] { row.tally.total <= later.tally.total }
  }
}

fn first_recent(scored: [Round]) -> Int { max(0, scored.size - recent_count) }

// What the player in that position was charged, on all of the rounds.
spec fn paid(scored: [Round], position: Int) -> Int {
  scored.sum(round => paid_on(round, position))
}

spec fn paid_on(round: Round, position: Int) -> Int { round.marks.get(position)?.cost.units else 0 }

// Each round's marks are in the order of `players`.
fn rank_players(players: [Player], scored: [Round]) -> List<Standing> {
  claim is_permutation(result.map(row => row.player), players)
  claim every row in result {
    any i, player in players {
      row.player == player and row.tally.total.units == paid(scored, i)
    }
  }

  claim is_ranked(result)

  var rows = players.map(player => Standing { player, rank: 1, recent_ranks: [], tally: Tally {} })
  for step, round in scored {
    invariant rows.size == players.size
    invariant every i, row in rows {
      row.player == players[i] and row.tally.total.units == paid(scored[..step], i)
    }

    invariant if step == 0 or step == scored.size {
      every row in rows {
        row.rank == 1 + rows.count(other => other.tally.total < row.tally.total)
      }
    }

    for i, edit row in rows { row.tally.add(round, i) }
    if step < first_recent(scored) { continue }
    ranks = ranking.ranks(rows.map(row => row.tally.total))
    for i, edit row in rows {
      row.rank = ranks[i]
      row.recent_ranks.push(ranks[i])
    }
  }

  rows.sorted_by(row => row.rank)
}

fn Tally.add(edit self, round: Round, position: Int) {
  claim @total.units == (old @total).units + paid_on(round, position)

  cost = round.marks[position].cost
  @total += cost
  range = round.marks[position].range else {
    @for_skips += cost
    @skipped += 1
    return
  }

  @for_width += scoring.width(range)
  @for_misses += cost - scoring.width(range)
  if round.reading > range.high {
    @above += 1
  } else if round.reading < range.low {
    @below += 1
  } else {
    @inside += 1
  }
}
