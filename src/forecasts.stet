// A forecaster enters, changes and withdraws their own range.
part proofs/forecasts

import calls { CallError, Edit, Seen }
import server/backend { Tx, User }
import server/private_rows { Private }
import ../share/figures { Range, written }
import ../share/terms { Remark, Terms }
import ./access
import ./privacy
import ./roster
import ./state { Forecast, Question, State }

// A forecast as the page has it.
pub data Answer { range: Range, reasoning: Remark = "" }

// Returns none if they haven't answered, or if `user` may not see what.
pub fn answer_of(db: State, user: User, number: Int, owner_id: Str) -> Answer? {
  // The claims below call this too, so only this one would notice a mistake in it.
  claim match access.forecast(db, user, number, owner_id) {
    some(saved) => result == Answer { range: saved.range, reasoning: saved.reasoning }
    none => result is none
  }

  Forecast { range, reasoning } = try access.forecast(db, user, number, owner_id)
  Answer { range, reasoning }
}

// `terms` are what the forecaster was shown, so that a range in knots can't be taken for one in
// km/h. The edit begins from none if they have no range yet.
export mutation enter(
  user: User,
  edit db: State,
  edit tx: Tx,
  number: Int,
  terms: Seen<Terms>,
  change: Edit<Answer?>,
) -> Answer? {
  // What's saved is just what they typed, and no other range is touched.
  claim if succeeds {
    every was: Answer?, typed: Answer? {
      if identical(change, Edit.of(was, typed)) {
        result == typed
          and typed is some(Answer { range, reasoning })
          and db.forecasts.row((number, tx.user_id))
            == Private(tx.user_id, Forecast { range, reasoning })
      }
    }
  }

  claim db.forecasts.differs_only_at(old db.forecasts, (number, tx.user_id))

  // Nothing of it is copied to a table that others can read.
  claim identical(db, State { ..old db, forecasts: db.forecasts, players: db.players })
  claim db.players.differs_only_at(old db.players, (db.season, tx.user_id))

  // A range is never taken for a question that they haven't read as it now stands.
  claim if succeeds { db.questions.row(number)?.terms == terms.value }

  // A valid range is accepted, from a screen that's up to date.
  claim every typed: Answer {
    if access.takes_ranges(old db, old tx, number)
        and db.questions.row(number)?.terms == terms.value
        and identical(change, Edit.of(answer_of(old db, user, number, user.id), some(typed)))
        and terms.value.lowest <= typed.range.low
        and typed.range.high <= terms.value.highest {
      succeeds
    }
  }

  question = question_as_seen(db, tx, number, terms)
  entered = change.over(answer_of(db, user, number, user.id))
    else fail calls.invalid("Enter a low and a high figure.")

  check_limits(entered.range, question.terms)
  forecast = Forecast { range: entered.range, reasoning: entered.reasoning }
  db.forecasts.put((number, tx.user_id), Private(tx.user_id, forecast))

  // They're normally there already, but a range that isn't on the roster would never be charged.
  roster.add(edit db, tx.user_id)
  entered
}

// One row of several. `terms` and `was` are the terms and the saved range that it was typed over.
pub data RangeChange { number: Int, terms: Terms, was: Range?, range: Range }

// Saves every range or none. A refusal names each row at fault, as the field "question_" and its
// number.
export mutation enter_several(user: User, edit db: State, edit tx: Tx, changes: List<RangeChange>) {
  claim if fails { identical(db, old db) }

  // Each is saved as it was typed, beside the reasoning that it had.
  claim if succeeds {
    every change in changes {
      db.forecasts.row((change.number, tx.user_id)) == Private(tx.user_id, Forecast {
        range: change.range,
        reasoning: answer_of(old db, user, change.number, user.id)?.reasoning else "",
      })
    }
  }

  // No other range is touched, and nothing is copied to a table that others can read.
  claim every number: Int, owner_id: Text {
    if owner_id != tx.user_id or changes.all(change => change.number != number) {
      identical(db.forecasts.row((number, owner_id)), (old db).forecasts.row((number, owner_id)))
    }
  }

  claim identical(db, State { ..old db, forecasts: db.forecasts, players: db.players })
  claim db.players.differs_only_at(old db.players, (db.season, tx.user_id))
  claim if succeeds and not changes.is_empty() {
    db.players.row((db.season, tx.user_id)) is not none
  } else {
    identical(db, old db)
  }

  // They're accepted just if each would be by itself, and no question comes twice.
  claim succeeds
    == (access.may_answer(tx.role) and not has_repeats(changes) and every change in changes {
      access.takes_ranges(old db, old tx, change.number)
        and db.questions.row(change.number)?.terms == change.terms
        and answer_of(old db, user, change.number, user.id)?.range == change.was
        and change.terms.lowest <= change.range.low
        and change.range.high <= change.terms.highest
    })

  check_changes(db, user, tx, changes)
  if changes.is_empty() { return }
  forecasts = changes.map(change => Forecast {
    range: change.range,
    reasoning: answer_of(db, user, change.number, user.id)?.reasoning else "",
  })

  for i, change in changes {
    db.forecasts.put((change.number, tx.user_id), Private(tx.user_id, forecasts[i]))
  }

  roster.add(edit db, tx.user_id)
}

fn check_changes(db: State, user: User, tx: Tx, changes: [RangeChange]) {
  access.check_may_answer(tx)
  if has_repeats(changes) { fail calls.invalid("Give each question just one range.") }
  problems = changes.map(change => problem_with(db, user, tx, change)).filter_map(it => it)
  if not problems.is_empty() { fail calls.invalid_fields(problems) }
}

fn has_repeats(changes: [RangeChange]) -> Bool {
  claim result == any i, change in changes {
    any j in 0..i { changes[j].number == change.number }
  }

  var seen = Set<Int>()
  for i, change in changes {
    invariant every number: Int {
      seen.has(number) == any j in 0..i { changes[j].number == number }
    }

    invariant every k in 0..i {
      every j in 0..k { changes[j].number != changes[k].number }
    }

    if seen.has(change.number) { return true }
    seen.add(change.number)
  }

  false
}

fn problem_with(db: State, user: User, tx: Tx, change: RangeChange) -> CallError? {
  check_change(db, user, tx, change) catch refusal {
    return calls.invalid(refusal.message, field: "question_{change.number}")
  }

  none
}

fn check_change(db: State, user: User, tx: Tx, change: RangeChange) {
  question = question_as_seen(db, tx, change.number, Seen.of(change.terms))
  if answer_of(db, user, change.number, user.id)?.range != change.was {
    fail calls.invalid("You've changed this range somewhere else. Save again to replace it.")
  }

  check_limits(change.range, question.terms)
}

export mutation withdraw(user: User, edit db: State, edit tx: Tx, number: Int, seen: Seen<Answer>) {
  claim if succeeds { db.forecasts.row((number, tx.user_id)) is none }
  claim db.forecasts.differs_only_at(old db.forecasts, (number, tx.user_id))
  claim identical(db, State { ..old db, forecasts: db.forecasts })

  // It's only refused if it's too late, or if the answer isn't the one that they were looking at.
  claim succeeds
    == (access.takes_ranges(old db, old tx, number)
      and (answer_of(old db, user, number, user.id) else seen.value) == seen.value)

  _ = access.question_to_answer(db, tx, number)
  if answer_of(db, user, number, user.id) is some(saved) { seen.check_unchanged(saved) }
  db.forecasts.remove((number, tx.user_id))
}

fn question_as_seen(db: State, tx: Tx, number: Int, terms: Seen<Terms>) -> Question {
  question = access.question_to_answer(db, tx, number)
  terms.check_unchanged(question.terms, "The lead has edited this question. Read it again first.")
  question
}

fn check_limits(range: Range, terms: Terms) {
  claim succeeds == (terms.lowest <= range.low and range.high <= terms.highest)

  if range.low < terms.lowest {
    fail calls.invalid("Go no lower than {written(terms.lowest)}.", field: "range.low")
  }

  if range.high > terms.highest {
    fail calls.invalid("Go no higher than {written(terms.highest)}.", field: "range.high")
  }
}
