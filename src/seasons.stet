// The seasons, and how a lead finishes one.
import calls { Seen }
import server/backend { Staff, Tx, User }
import ./access
import ./owed
import ./roster
import ./state { SeasonName, State }

// The current season has no name until it's finished.
pub data Season { key number: Int, name: Text? }

// The current one comes first.
export query list(user: User, db: State) -> List<Season> {
  var seasons = List<Season>()
  for number in reverse 1..=db.season { seasons.push(find(db, user, number)) }
  seasons
}

// With no number, this finds the current season.
pub fn find(db: State, user: User, number: Int?) -> Season {
  wanted = number else db.season
  Season { number: wanted, name: access.season_name(db, user, wanted) }
}

// Fixes the season's standings for good, and begins the next.
export mutation finish(_: Staff, edit db: State, edit tx: Tx, seen: Seen<Int>, name: SeasonName) {
  claim if succeeds {
    db.season == old db.season + 1 and db.season_names.row(old db.season) == name
  }

  // The rules would all hold if no season could be finished.
  claim succeeds == (seen.value == old db.season and is_complete(old db))

  seen.check_unchanged(db.season, "That season has already been finished.")
  check_complete(db)
  db.season_names.put(db.season, name)
  db.season += 1
  roster.add_everyone(edit db, tx)
}

// Whether the current season has a scored question, and none that's still to be settled.
spec fn is_complete(db: State) -> Bool {
  (any number: Int { owed.is_scored_in(db, db.season, number) }) and every number: Int {
    if db.questions.row(number) is some(asked) and asked.season == db.season {
      asked.stage is :scored(_) | :called_off(_)
    }
  }
}

fn check_complete(db: State) {
  claim succeeds == is_complete(db)

  if db.first_unsettled(db.season) is some(number) {
    fail calls.invalid("Question {number} has no reading yet. Record one, or call it off.")
  }

  questions = db.questions.all_with_key(it => it.season, db.season).values()
  if not questions.any(question => question.stage is :scored(_)) {
    fail calls.invalid("Nothing has been scored this season, so there's nothing to finish.")
  }
}
