// A lead records what really happened, or calls the question off.
import calls { Seen }
import server/backend { Staff, Tx }
import ../share/figures { Figure }
import ./access
import ./state { Reading, Reason, Stage, State }

// Records the reading, or corrects it. `seen` keeps two leads from overwriting each other unawares.
export mutation record(
  _: Staff,
  edit db: State,
  edit tx: Tx,
  number: Int,
  seen: Seen<Stage>,
  reading: Figure,
) {
  var question = access.question_to_judge(db, tx, number)
  if question.stage is :open {
    fail calls.invalid("The reading can't be recorded until the deadline has passed.")
  }

  seen.check_unchanged(question.stage, "Another reading has just been recorded. Check it first.")
  if question.stage == :scored(reading) { return }
  question.stage = :scored(reading)
  question.readings.push(Reading { value: reading, lead_id: tx.user_id, at: tx.now })
  db.questions.put(number, question)
}

// For a question that was badly put, or whose instrument failed.
export mutation call_off(
  _: Staff,
  edit db: State,
  edit tx: Tx,
  number: Int,
  seen: Seen<Stage>,
  reason: Reason,
) {
  var question = access.question_to_judge(db, tx, number)
  seen.check_unchanged(question.stage)
  question.stage = :called_off(reason)
  db.questions.put(number, question)
}
