// The lemma that privacy.stet needs about forecasts.stet.
part of forecasts

// Data that differs only in hidden ranges gives the same problem with each row.
pub proof fn same_checks(db: State, other: State, user: User, tx: Tx, changes: [RangeChange]) {
  require privacy.differ_only_in_secrets(db, other, user.id)
  claim every change in changes {
    identical(
      answer_of(db, user, change.number, user.id),
      answer_of(other, user, change.number, user.id),
    )
  }

  claim every change in changes {
    identical(problem_with(db, user, tx, change), problem_with(other, user, tx, change))
  }
}
