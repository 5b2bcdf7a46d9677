// A forecaster enters, changes and withdraws their own range.
import calls { Edit, Seen }
import server/backend { Tx, User }
import server/private_rows { Private }
import ../share/figures { Range, written }
import ../share/terms { Remark, Terms }
import ./access
import ./roster
import ./state { Forecast, State }

// A forecast as the page has it.
pub data Answer { range: Range, reasoning: Remark = "" }

// Returns none if they haven't answered, or if `user` may not see what.
pub fn answer_of(db: State, user: User, number: Int, owner_id: Str) -> Answer? {
  Forecast { range, reasoning } = try access.forecast(db, user, number, owner_id)
  Answer { range, reasoning }
}

// `terms` are what the forecaster was shown, so that a range in knots can't be taken for one in
// km/h. The edit begins from none if they have no range yet.
export mutation enter(
  user: User,
  edit db: State,
  edit tx: Tx,
  number: Int,
  terms: Seen<Terms>,
  change: Edit<Answer?>,
) -> Answer? {
  question = access.question_to_answer(db, tx, number)
  terms.check_unchanged(question.terms, "The lead has edited this question. Read it again first.")
  entered = change.over(answer_of(db, user, number, user.id))
    else fail calls.invalid("Enter a low and a high figure.")

  check_limits(entered.range, question.terms)
  forecast = Forecast { range: entered.range, reasoning: entered.reasoning }
  db.forecasts.put((number, tx.user_id), Private(tx.user_id, forecast))

  // They're normally there already, but a range that isn't on the roster would never be charged.
  roster.add(edit db, tx.user_id)
  entered
}

export mutation withdraw(user: User, edit db: State, edit tx: Tx, number: Int, seen: Seen<Range>) {
  _ = access.question_to_answer(db, tx, number)
  saved = access.forecast(db, user, number, user.id) else return
  seen.check_unchanged(saved.range)
  db.forecasts.remove((number, tx.user_id))
}

fn check_limits(range: Range, terms: Terms) {
  claim succeeds == (terms.lowest <= range.low and range.high <= terms.highest)

  if range.low < terms.lowest {
    fail calls.invalid("Go no lower than {written(terms.lowest)}.", field: "range.low")
  }

  if range.high > terms.highest {
    fail calls.invalid("Go no higher than {written(terms.highest)}.", field: "range.high")
  }
}
