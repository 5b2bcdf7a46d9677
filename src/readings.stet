// A lead records what really happened, or calls the question off.
import calls { Seen }
import server/backend { Staff, Tx, User }
import ../share/figures { Figure }
import ../share/terms { Terms }
import ./access
import ./signatures
import ./state { Reading, Reason, Stage, State }

// Records the reading, or corrects it. `seen` keeps two leads from overwriting each other unawares.
export mutation record(
  _: Staff,
  edit db: State,
  edit tx: Tx,
  number: Int,
  seen: Seen<Stage>,
  reading: Figure,
) {
  // The question is scored by just the figure that was entered, and no other question is touched.
  claim if succeeds { db.questions.row(number)?.stage == :scored(reading) }
  claim db.questions.differs_only_at(old db.questions, number)

  // Any reading is accepted after the deadline, from a screen that's up to date.
  claim succeeds
    == (access.may_decide(old db, old tx, number)
      and (old db).questions.row(number)?.stage == seen.value
      and seen.value is not :open)

  var question = access.question_to_judge(db, tx, number)
  if question.stage is :open {
    fail calls.invalid("The reading can't be recorded until the deadline has passed.")
  }

  seen.check_unchanged(question.stage, "Another reading has just been recorded. Check it first.")
  if question.stage == :scored(reading) { return }
  question.stage = :scored(reading)
  question.readings.push(Reading { value: reading, lead_id: tx.user_id, at: tx.now })
  db.questions.put(number, question)
}

// What a lead goes by in calling a question off.
pub data Asked { terms: Terms, deadline: Moment, stage: Stage }

// For a question that was badly put, or whose instrument failed.
export mutation call_off(
  _: Staff,
  edit db: State,
  edit tx: Tx,
  number: Int,
  seen: Seen<Asked>,
  reason: Reason,
) {
  claim if succeeds { db.questions.row(number)?.stage == :called_off(reason) }
  claim db.questions.differs_only_at(old db.questions, number)
  claim succeeds
    == (access.may_decide(old db, old tx, number)
      and (old db).questions.row(number) is some(was)
      and seen.value == Asked { terms: was.terms, deadline: was.deadline, stage: was.stage })

  // Everyone can see just the ranges and the reasoning that they could before.
  claim every viewer: User, owner_id: Text {
    access.forecast(db, viewer, number, owner_id)
      == access.forecast(old db, viewer, number, owner_id)
  }

  var question = access.question_to_judge(db, tx, number)
  seen.check_unchanged(Asked {
    terms: question.terms,
    deadline: question.deadline,
    stage: question.stage,
  })

  question.mark_called_off(reason, signatures.sign(tx))
  db.questions.put(number, question)
}
