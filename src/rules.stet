// The rules that `State.rules` holds every change to. Each compares the State before and after it.
import server/saved_state { Tx }
import ./roles { Role }
import ./state { Stage, State }

fn is_lead(tx: Tx) -> Bool { tx.role >= Role.lead.rank() }

// ## People

pub fn names_are_guarded(before: State, after: State, tx: Tx) -> Bool {
  after.names.all_changes(before.names, (user_id, _, _) => user_id == tx.user_id or is_lead(tx))
}

pub fn roster_is_guarded(before: State, after: State, tx: Tx) -> Bool {
  after.players.all_changes(before.players, ((season, user_id), _, player) => {
    season == after.season and (is_lead(tx) or (user_id == tx.user_id and player is not none))
  })
}

// ## Questions

pub fn posted_in_time(before: State, after: State, tx: Tx) -> Bool {
  after.questions.all_new_values(
    before.questions,
    question => (question.terms, question.deadline),
    ((_, deadline)) => is_lead(tx) and tx.now < deadline,
  )
}

pub fn stages_are_in_order(before: State, after: State, tx: Tx) -> Bool {
  after.questions.all_changes(before.questions, (_, old_question, new_question) => {
    question = new_question else return false
    may_follow(old_question?.stage, question.stage, is_due: tx.now >= question.deadline)
  })
}

// A new question has no earlier stage.
table may_follow(earlier: Stage?, later: Stage, is_due: Bool) -> Bool {
  none or some(:open) | :open   | _    => true
  some(:open)         | :closed | true => true
  _                   | _       | _    => false
}
