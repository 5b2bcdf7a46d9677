// Closes each question at its deadline. Ranges are shown once that has been saved, and not by the
// clock, so setting the clock back can't let anyone change a range after seeing the others.
import server/backend { Tx }
import server/jobs
import ./state { Question, database, State }

// Runs until the server stops.
pub fn close_questions_when_due() {
  jobs.when_due(database, db => db.questions.times(it => it.closes), close)
}

fn close(edit db: State, edit tx: Tx, number: Int) {
  // The rules would all hold if nothing ever closed.
  claim if (old db).questions.row(number) is some(due)
      and due.stage is :open
      and due.deadline <= tx.now {
    db.questions.row(number) == Question { ..due, stage: :closed }
  }

  var question = db.questions.get(number) else panic("a question that's due is there")
  if question.season != db.season { panic("a season has no open questions when it's finished") }
  if question.stage is :open and question.deadline <= tx.now {
    question.stage = :closed
    db.questions.put(number, question)
  }
}
