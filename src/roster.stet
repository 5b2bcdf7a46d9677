// Who plays in the current season. A query can't read accounts, and a finished season has to keep
// its players whatever becomes of them, so each season's are saved.
import error
import server/backend { Tx }
import server/store
import ../share/joining { full_season }
import ./roles { Role }
import ./state { State }

pub fn add(edit db: State, user_id: Str) { db.players.put((db.season, user_id), ()) }

// For someone who is joining by themselves. A lead can always invite more.
pub fn check_has_room(db: State) {
  claim succeeds == (db.players.count_in(:under(db.season)) < full_season)

  if db.players.count_under(db.season) >= full_season {
    fail error.bad_request("This season is full. Ask a lead for an invitation.")
  }
}

// Fills a new season's roster.
pub fn add_everyone(edit db: State, tx: Tx) {
  add_active(edit db.players, db.season, db.names.all().keys(), tx)
}

// This is given no more than it needs, so that privacy.stet can tell that no range affects it.
fn add_active(edit players: store.Table<(Int, Text), ()>, season: Int, user_ids: [Text], tx: Tx) {
  for user_id in user_ids {
    invariant every key: (Int, Text) {
      players.row(key) == (old players).row(key)
        or (key.0 == season and players.row(key) is not none)
    }

    if is_active_forecaster(tx, user_id) { players.put((season, user_id), ()) }
  }
}

// Call this after any change to an account's role or standing.
pub fn follow_account(edit db: State, tx: Tx, user_id: Str) {
  if is_active_forecaster(tx, user_id) {
    add(edit db, user_id)
  } else if not db.has_played(user_id) {
    db.players.remove((db.season, user_id))
  }
}

fn is_active_forecaster(tx: Tx, user_id: Str) -> Bool {
  member = tx.members.get(user_id) else return false
  member.role == Role.forecaster.rank() and not member.disabled
}
