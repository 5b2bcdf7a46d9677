// The lemmas for access.stet. Each says that a walk which is in order, and finds just the right
// rows, gives the same list as filtering the whole table would.
part of access

proof fn is_every_question(db: State, season: Int, found: [(Int, Question)]) {
  spec wanted = owed.questions(db, season)

  require found.strictly_sorted((a, b) => a.0 < b.0)
  require every (number, asked) in found {
    db.questions.row(number) == asked and asked.season == season
  }

  require every row in owed.questions(db, season) { found.has(row) }

  claim found == wanted

  same_members_sorted(found, wanted, (a, b) => a.0 < b.0)
}

proof fn is_every_player(db: State, season: Int, keys: [(Int, Text)]) {
  require keys.strictly_sorted((a, b) => a < b)
  require every key in keys { key.0 == season and db.players.row(key) is not none }
  require every key: (Int, Text) {
    if key.0 == season and db.players.row(key) is not none { keys.has(key) }
  }

  claim keys.map(key => key.1) == owed.roster(db, season)

  spec wanted = db.players.entries().map(((key, _)) => key).filter(key => key.0 == season)
  prove every key in wanted { key.0 == season and db.players.row(key) is not none }
  prove every key in wanted { keys.has(key) }
  prove wanted.strictly_sorted((a, b) => a < b)
  same_members_sorted(keys, wanted, (a, b) => a < b)
}
