// These tests break each rule in `State.rules` on purpose. The mutations never do, so nothing else
// would notice if a rule were weakened or removed.

const morning = Moment.epoch() + 9h
const noon = Moment.epoch() + 12h

const gust = Question {
  season: 1,
  terms: Terms { title: "Strongest gust", unit: "kt", lowest: 0, highest: 120 },
  deadline: noon,
}

// Returns whether the rules let `user_id` make this edit. Lee is a lead, and the rest are
// forecasters. Question 1 is open until noon, and question 2 has closed.
fn is_allowed(user_id: Str, now: Moment, make_edit: fn(edit State)) -> Bool {
  role: Role = if user_id == "lee" { :lead } else { :forecaster }
  var before = State {}
  before.players.put((1, "ann"), ())
  before.questions.put(1, gust)
  before.questions.put(2, Question { ..gust, stage: :closed })
  var after = copy before, tx = saved_state.fake_tx(user_id, now, role.rank())
  make_edit(edit after)
  saved_state.run_rules(before, after, edit tx)
  tx.broken_rule is none
}

test "only a lead can set someone else's name" {
  expect is_allowed(each("ann", "lee"), morning, db => db.names.put("ann", "Ann"))
  expect not is_allowed("bo", morning, db => db.names.put("ann", "Ann"))
}

test "only a lead posts, and never after the deadline" {
  expect is_allowed("lee", morning, db => db.questions.put(9, gust))
  expect not is_allowed("ann", morning, db => db.questions.put(9, gust))
  expect not is_allowed("lee", noon, db => db.questions.put(9, gust))
}

test "only the current roster changes, by a lead or by joining" {
  expect is_allowed(each("bo", "lee"), morning, db => db.players.put((1, "bo"), ()))
  expect not is_allowed("ann", morning, db => db.players.put((1, "bo"), ()))
  expect not is_allowed("lee", morning, db => db.players.put((2, "bo"), ()))
  expect is_allowed("lee", morning, db => db.players.remove((1, "ann")))
  expect not is_allowed(each("ann", "bo"), morning, db => db.players.remove((1, "ann")))
}

test "a question never closes early, reopens or disappears" {
  closed = Question { ..gust, stage: :closed }
  expect is_allowed("", noon, db => db.questions.put(1, closed))
  expect not is_allowed(each("", "lee"), noon - 1ms, db => db.questions.put(1, closed))
  expect not is_allowed("lee", morning, db => db.questions.put(9, closed))
  expect not is_allowed("lee", morning, db => db.questions.put(2, gust))
  expect not is_allowed("lee", morning, db => db.questions.remove(1))
}
