// A lead posts questions.
import calls
import server/backend { Staff, Tx }
import ../share/terms { Terms }
import ./state { Question, State }

pub data Posting { terms: Terms, deadline: Moment }

// Returns the new question's number.
export mutation post(_: Staff, edit db: State, edit tx: Tx, posting: Posting) -> Int {
  check_deadline(posting.deadline, tx.now)
  number = db.questions.size() + 1
  Posting { terms, deadline } = posting
  db.questions.insert(number, Question { season: db.season, terms, deadline })
  number
}

fn check_deadline(deadline: Moment, now: Moment) {
  if deadline <= now {
    fail calls.invalid("That time has already passed.", field: "deadline")
  }

  if deadline > now + 24h * 366 {
    fail calls.invalid("That's over a year away. Check the date.", field: "deadline")
  }
}
