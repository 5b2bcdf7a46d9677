// The lemmas for standings.stet.
part of standings

// Adding up one position on a season's scored rounds, in any order, gives that player's total.
proof fn paid_is_owed(db: State, season: Int, players: [Player], scored: [Round], position: Int) {
  require 0 <= position < players.size
  require is_permutation(
    scored.map(round => (round.number, round.question)),
    owed.questions(db, season).filter(((_, question)) => question.stage is :scored(_)),
  )
  require every round in scored { rounds.is_true_round(db, players, round) }
  claim paid(scored, position) == owed.total(db, season, players[position].id)

  spec id = players[position].id
  spec asked = scored.map(round => (round.number, round.question))
  prove scored.map(round => paid_on(round, position))
    == asked.map(((number, question)) => owed.charge(db, number, question, id))
  permutation_sum(
    asked,
    owed.questions(db, season).filter(((_, question)) => question.stage is :scored(_)),
    ((number, question)) => owed.charge(db, number, question, id),
  )
}

// Rows that have the right totals, and are ranked by them, have the right ranks.
proof fn ranks_are_owed(db: State, season: Int, players: [Player], rows: [Standing]) {
  require is_roster(db, season, players) and is_permutation(rows.map(row => row.player), players)
  require is_ranked(rows)
  require every row in rows {
    row.tally.total.units == owed.total(db, season, row.player.id)
  }

  claim are_true_standings(db, season, rows)

  spec ids = rows.map(row => row.player).map(player => player.id)
  permutation_map(rows.map(row => row.player), players, player => player.id)
  permutation_transitive(ids, players.map(player => player.id), owed.roster(db, season))
  prove every row in rows { row.rank == owed.rank(db, season, row.player.id) } by {
    spec mine = owed.total(db, season, row.player.id)
    count_same(
      rows,
      other => other.tally.total < row.tally.total,
      other => owed.total(db, season, other.player.id) < mine,
    )
    prove rows.count(other => owed.total(db, season, other.player.id) < mine)
      == ids.count(id => owed.total(db, season, id) < mine)
  }
}
