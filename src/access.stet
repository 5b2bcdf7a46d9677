// Who may see and do what. Queries and mutations get their rows from these functions, and don't
// test the user themselves. An export that's only for leads takes `Staff` in place of `User`.
part proofs/access

import calls
import server/backend { Staff, Tx, User }
import server/private_rows { Private }
import ./owed
import ./privacy
import ./roles { Role }
import ./state { Forecast, Question, Series, State }

// ## Reading

// Everyone who is signed in may read every question.
pub fn question(db: State, _user: User, number: Int) -> Question { find_question(db, number) }

// A season's questions with their numbers, oldest first.
pub fn questions(db: State, _user: User, season: Int) -> List<(Int, Question)> {
  claim result == owed.questions(db, season)

  found = db.questions.all_with_key(it => it.season, season).to_list()
  proof is_every_question(db, season, found)
  found
}

fn find_question(db: State, number: Int) -> Question {
  db.questions.get(number) else fail calls.not_found("There's no such question.")
}

// A season's series with their numbers, oldest first. Everyone who is signed in may read them.
pub fn series(db: State, _user: User, season: Int) -> List<(Int, Series)> {
  db.series.all_with_key(it => it.season, season).to_list()
}

// Returns none for the current season.
pub fn season_name(db: State, _user: User, season: Int) -> Text? {
  if season == db.season { return none }
  db.season_names.get(season) else fail calls.not_found("There's no such season.")
}

// The ids of a season's players, whom everyone may know.
pub fn players(db: State, _user: User, season: Int) -> List<Text> {
  claim result == owed.roster(db, season)

  keys = db.players.all().under(season).keys()
  proof is_every_player(db, season, keys)
  keys.map(key => key.1)
}

// Everyone may know who has answered a question, though not what.
pub fn has_answered(db: State, _user: User, number: Int, owner_id: Str) -> Bool {
  db.forecasts.has((number, Text(owner_id)))
}

// Returns none if they have no forecast, or if `user` may not see it.
pub fn forecast(db: State, user: User, number: Int, owner_id: Str) -> Forecast? {
  // It's the one that was asked for, and not another player's or another question's.
  claim if result is some(found) {
    db.forecasts.row((number, Text(owner_id))) == Private(owner_id, found)
  }

  claim if result is not none and owner_id != user.id { privacy.is_on_show(db, number) }

  // Hiding one after the deadline would charge its owner for a skip.
  claim if db.questions.row(number) is not none
      and (owner_id == user.id or privacy.is_on_show(db, number))
      and db.forecasts.row((number, Text(owner_id)))?.owner == owner_id {
    result is not none
  }

  shows_ranges = try db.questions.read(number, question => question.shows_ranges())
  if owner_id != user.id and not shows_ranges { return none }
  stored = try db.forecasts.get((number, Text(owner_id)))
  copy try stored.read(private_rows.read_as(owner_id))
}

// ## Answering

// A lead decides the readings, and so doesn't play.
pub fn may_answer(role: Int) -> Bool { role < Role.lead.rank() }

pub fn check_may_answer(tx: Tx) {
  if not may_answer(tx.role) {
    fail calls.forbidden("Leads run the contest, and don't enter it.")
  }
}

pub spec fn takes_ranges(db: State, tx: Tx, number: Int) -> Bool {
  tx.role < Role.lead.rank()
    and db.questions.row(number) is some(asked)
    and asked.season == db.season
    and asked.stage is :open
    and tx.now < asked.deadline
}

pub fn question_to_answer(db: State, tx: Tx, number: Int) -> Question {
  // The rules would all hold if every range were refused, so this says just when one is let in.
  claim succeeds == takes_ranges(db, tx, number)

  check_may_answer(tx)
  found = find_question(db, number)
  check_in_play(db, found)
  if not found.is_open_at(tx.now) {
    fail calls.invalid("The deadline has passed, so ranges can no longer change.")
  }

  found
}

fn check_in_play(db: State, found: Question) {
  if found.season != db.season {
    fail calls.invalid("That season is finished, so it can't change.")
  }

  if found.stage is :called_off(_) { fail calls.invalid("This question has been called off.") }
}

// ## Leading

pub fn question_to_revise(db: State, _lead: Staff, now: Moment, number: Int) -> Question {
  found = find_question(db, number)
  check_in_play(db, found)
  if not found.is_open_at(now) {
    fail calls.invalid("This question has closed, so it can't be edited.")
  }

  found
}

// The page asks this too, so that it offers only what the server would allow.
pub fn may_judge(db: State, user: User, number: Int) -> Bool {
  check_judge(db, user.id, user.role, number) catch _ { return false }
  true
}

// Whether they're a lead who has to leave that season's decisions to another. Someone who was a
// forecaster earlier in it may still be in its standings.
pub fn must_stand_aside(db: State, user: User, season: Int) -> Bool {
  user.role >= Role.lead.rank() and season == db.season and db.players.has((season, user.id))
}

pub spec fn is_neutral_lead(db: State, tx: Tx) -> Bool {
  tx.role >= Role.lead.rank() and db.players.row((db.season, tx.user_id)) is none
}

pub spec fn may_decide(db: State, tx: Tx, number: Int) -> Bool {
  is_neutral_lead(db, tx)
    and db.questions.row(number) is some(asked)
    and asked.season == db.season
    and asked.stage is not :called_off(_)
}

pub fn question_to_judge(db: State, tx: Tx, number: Int) -> Question {
  check_judge(db, tx.user_id, tx.role, number)
  find_question(db, number)
}

pub fn check_is_neutral_lead(db: State, tx: Tx) {
  roles.check_at_least(tx.role, :lead)
  check_not_playing(db, tx.user_id)
}

fn check_judge(db: State, user_id: Str, role: Int, number: Int) {
  roles.check_at_least(role, :lead)
  check_in_play(db, find_question(db, number))
  check_not_playing(db, user_id)
}

fn check_not_playing(db: State, user_id: Str) {
  if db.players.has((db.season, Text(user_id))) {
    fail calls.forbidden("You're in this season's standings, so another lead has to do that.")
  }
}
