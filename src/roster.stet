// Who plays in the current season. A query can't read accounts, and a finished season has to keep
// its players whatever becomes of them, so each season's are saved.
import error
import server/backend { Tx }
import ../share/joining { full_season }
import ./roles { Role }
import ./state { State }

pub fn add(edit db: State, user_id: Str) { db.players.put((db.season, user_id), ()) }

// For someone who is joining by themselves. A lead can always invite more.
pub fn check_has_room(db: State) {
  claim succeeds == (db.players.count_in(:under(db.season)) < full_season)

  if db.players.count_under(db.season) >= full_season {
    fail error.bad_request("This season is full. Ask a lead for an invitation.")
  }
}

// Fills a new season's roster.
pub fn add_everyone(edit db: State, tx: Tx) {
  for user_id in db.names.all().keys() {
    invariant every key: (Int, Text) {
      db.players.row(key) == (old db).players.row(key)
        or (key.0 == db.season and db.players.row(key) is not none)
    }

    if is_active_forecaster(tx, user_id) { add(edit db, user_id) }
  }
}

// Call this after any change to an account's role or standing.
pub fn follow_account(edit db: State, tx: Tx, user_id: Str) {
  if is_active_forecaster(tx, user_id) {
    add(edit db, user_id)
  } else if not db.has_played(user_id) {
    db.players.remove((db.season, user_id))
  }
}

fn is_active_forecaster(tx: Tx, user_id: Str) -> Bool {
  member = tx.members.get(user_id) else return false
  member.role == Role.forecaster.rank() and not member.disabled
}
