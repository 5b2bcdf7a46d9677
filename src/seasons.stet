// The seasons, and how a lead finishes one.
import calls { Seen }
import server/backend { Staff, Tx, User }
import ../share/figures { Figure }
import ./access
import ./owed
import ./roster
import ./signatures { Signed }
import ./state { SeasonName, Series, State }

// The current season has no name until it's finished.
pub data Season { key number: Int, name: Text?, finished: Signed? }

// The current one comes first.
export query list(user: User, db: State) -> List<Season> {
  var seasons = List<Season>()
  for number in reverse 1..=db.season { seasons.push(find(db, user, number)) }
  seasons
}

// With no number, this finds the current season.
pub fn find(db: State, user: User, number: Int?) -> Season {
  wanted = number else db.season
  Season {
    number: wanted,
    name: access.season_name(db, user, wanted),
    finished: db.finishes.get(wanted).map(signature => signatures.signed(db, signature)),
  }
}

// All that can still change a player's total: the number and the reading of each scored question.
pub data Scores { season: Int, readings: List<(Int, Figure)> }

pub fn scores(db: State, season: Int) -> Scores {
  claim result.season == season
  claim every number: Int, reading: Figure {
    result.readings.has((number, reading))
      == (owed.is_scored_in(db, season, number)
        and db.questions.row(number)?.stage == :scored(reading))
  }

  questions = db.questions.all_with_key(it => it.season, season).to_list()
  readings = questions.filter_map(((number, question)) => {
    :scored(reading) = question.stage else return none
    (number, reading)
  })

  Scores { season, readings }
}

// Fixes the season's standings for good, and begins the next.
export mutation finish(
  _: Staff,
  edit db: State,
  edit tx: Tx,
  seen: Seen<Scores>,
  name: SeasonName,
) {
  claim if succeeds {
    db.season == old db.season + 1 and db.season_names.row(old db.season) == name
  }

  // It's only finished with the results that the lead was looking at, and then any lead who
  // isn't playing can finish it.
  claim succeeds
    == (access.is_neutral_lead(old db, old tx)
      and seen.value == scores(old db, old db.season)
      and (old db).running_series(old db.season).is_empty()
      and is_complete(old db))

  access.check_is_neutral_lead(db, tx)
  seen.check_unchanged(
    scores(db, db.season),
    if seen.value.season == db.season {
      "A result has just changed. Check the standings first."
    } else {
      "That season has already been finished."
    },
  )

  check_no_days_left(db.running_series(db.season))
  check_complete(db)
  db.season_names.put(db.season, name)
  db.finishes.put(db.season, signatures.sign(tx))
  db.season += 1
  roster.add_everyone(edit db, tx)
}

fn check_no_days_left(running: [Series]) {
  if running.is_empty() { return }
  titles = running.map(series => "“{series.plan.terms.title}”").join(", ")
  fail calls.invalid("A series with days left to post has to be stopped first: {titles}.")
}

// Whether the current season has a scored question, and none that's still to be settled.
spec fn is_complete(db: State) -> Bool {
  (any number: Int { owed.is_scored_in(db, db.season, number) }) and every number: Int {
    if db.questions.row(number) is some(asked) and asked.season == db.season {
      asked.stage is :scored(_) | :called_off(_)
    }
  }
}

fn check_complete(db: State) {
  claim succeeds == is_complete(db)

  if db.first_unsettled(db.season) is some(number) {
    fail calls.invalid("Question {number} has no reading yet. Record one, or call it off.")
  }

  questions = db.questions.all_with_key(it => it.season, db.season).values()
  if not questions.any(question => question.stage is :scored(_)) {
    fail calls.invalid("Nothing has been scored this season, so there's nothing to finish.")
  }
}
