// These tests break each rule in `State.rules` on purpose. The mutations never do, so nothing else
// would notice if a rule were weakened or removed.
import ../share/schedule { Schedule }

const morning = Moment.epoch() + 9h
const noon = Moment.epoch() + 12h

const gust = Question {
  season: 1,
  terms: Terms { title: "Strongest gust", unit: "kt", lowest: 0, highest: 120 },
  deadline: noon,
}

fn force_range(edit db: State, number: Int, user_id: Str, low: Figure, high: Figure) {
  db.forecasts.put((number, user_id), Private(user_id, Forecast { range: Range { low, high } }))
}

fn scored_by(lead_id: Str, value: Figure) -> Question {
  Question { ..gust, stage: :scored(value), readings: [Reading { value, lead_id, at: noon }] }
}

// The question once that lead has called it off, in a way that keeps to the rules.
fn called_off_by(lead_id: Str, at: Moment, was: Question) -> Question {
  call_off = CallOff { lead_id, at, was_on_show: was.stage is not :open }
  Question { ..was, stage: :called_off("No data"), call_off }
}

// Moves on to that season, signing for the one that ends.
fn move_to_season(edit db: State, season: Int, lead_id: Str, at: Moment) {
  db.finishes.put(db.season, Signature { lead_id, at })
  db.season = season
}

// Returns whether the rules let `user_id` make this edit. Question 1 is open until noon, 2 has
// closed, 3 is scored and 4 is called off. Ann and Cy are playing, and Cy has answered the first
// two. Lee and Max are leads, and Max answered question 2 before becoming one, so he's still
// playing. Ada is an admin.
fn is_allowed(user_id: Str, now: Moment, make_edit: fn(edit State)) -> Bool {
  var before = State {}
  before.names.put("cy", "Cy")
  for player in ["ann", "cy", "max"] { before.players.put((1, player), ()) }
  before.questions.put(1, gust)
  before.questions.put(2, Question { ..gust, stage: :closed })
  before.questions.put(3, scored_by("lee", 35))
  before.questions.put(4, Question { ..gust, stage: :called_off("A typo") })
  force_range(edit before, 2, "max", 30, 40)
  for number in 1..=2 { force_range(edit before, number, "cy", 30, 40) }
  passes_rules(before, user_id, now, make_edit)
}

fn passes_rules(before: State, user_id: Str, now: Moment, make_edit: fn(edit State)) -> Bool {
  role: Role = match user_id {
    "lee" | "max" => :lead
    "ada" => :admin
    else => :forecaster
  }

  var after = copy before, tx = saved_state.fake_tx(user_id, now, role.rank())
  make_edit(edit after)
  saved_state.run_rules(before, after, edit tx)
  tx.broken_rule is none
}

test "only a lead can set someone else's name" {
  expect is_allowed(each("ann", "lee"), morning, db => db.names.put("ann", "Ann"))
  expect not is_allowed("bo", morning, db => db.names.put("ann", "Ann"))
  expect not is_allowed(each("bo", ""), morning, db => db.names.put("cy", "Sy"))
  expect not is_allowed("bo", morning, db => db.names.remove("cy"))
}

test "names are the same if they differ only in case and spacing" {
  same = each("ann lee", " ANN LEE ", "Ann   Lee", "\tAnn\u{a0}Lee\n")
  expect name_key(same) == name_key("Ann Lee")
  expect name_key("ÉMILE") == name_key(each("émile", "E\u{301}mile"))

  // The last begins with a Cyrillic letter.
  expect name_key(each("AnnLee", "Ann Le", "Ánn Lee", "\u{410}nn Lee")) != name_key("Ann Lee")
}

// Whether a lead may change Bo's name, while Cy's row has that name and perhaps an account.
fn may_rename(was: UserName?, name: UserName, has_account: Bool) -> Bool {
  var before = State {}, tx = saved_state.fake_tx("lee", morning, Role.lead.rank())
  account = members.add_account(edit tx, "cy@example.com", members.no_password(), database)
  before.names.put(if has_account { account.id } else { "withdrawn" }, "Cy")
  if was is some(old_name) { before.names.put("bo", old_name) }
  var after = copy before
  after.names.put("bo", name)
  saved_state.run_rules(before, after, edit tx)
  tx.broken_rule is none
}

test "nobody is given a name that another account has" {
  was: UserName? = each(none, some("Bo"))
  expect not may_rename(was, each("Cy", " CY "), true)
  expect may_rename(was, "Cy", false) and may_rename(was, "BO", true)

  // They already shared it.
  expect may_rename("cy", "Cy", true)
}

test "only a lead posts, and never after the deadline" {
  expect is_allowed("lee", morning, db => db.questions.put(9, gust))
  expect not is_allowed("ann", morning, db => db.questions.put(9, gust))
  expect not is_allowed("lee", noon, db => db.questions.put(9, gust))
}

// Whether they may edit a question that nobody has answered.
fn may_edit(user_id: Str, now: Moment, was: Question, edited: Question) -> Bool {
  var before = State {}
  before.questions.put(1, was)
  passes_rules(before, user_id, now, db => db.questions.put(1, edited))
}

test "only a lead edits a question, and only while it's open" {
  edited = each(
    Question { ..gust, terms: Terms { ..gust.terms, multiple: 20 } },
    Question { ..gust, deadline: noon - 1h },
    Question { ..gust, deadline: noon + 1h },
  )
  expect may_edit("lee", morning, gust, edited) and may_edit("ada", morning, gust, edited)
  expect not may_edit("ann", morning, gust, edited)
  expect not may_edit("lee", noon, gust, edited)

  // The clock has been set back since it closed.
  expect not may_edit(
    "lee",
    morning,
    Question { ..gust, stage: :closed },
    Question { ..edited, stage: :closed },
  )
}

test "only the current roster changes, by a lead or by joining" {
  expect is_allowed(each("bo", "lee"), morning, db => db.players.put((1, "bo"), ()))
  expect not is_allowed("ann", morning, db => db.players.put((1, "bo"), ()))
  expect not is_allowed("lee", morning, db => db.players.put((2, "bo"), ()))
  expect is_allowed("lee", morning, db => db.players.remove((1, "ann")))
  expect not is_allowed(each("ann", "bo"), morning, db => db.players.remove((1, "ann")))
}

test "only a lead adds a player to a full season" {
  var before = State {}
  size = each(99, 100, 101)
  for i in 0..size { before.players.put((1, "p{i}"), ()) }
  expect passes_rules(before, "bo", morning, db => db.players.put((1, "bo"), ())) == (size < 100)
  expect passes_rules(before, "lee", morning, db => db.players.put((1, "bo"), ()))
}

test "a question never closes early, reopens or disappears" {
  closed = Question { ..gust, stage: :closed }
  expect is_allowed("", noon, db => db.questions.put(1, closed))
  expect not is_allowed(each("", "lee"), noon - 1ms, db => db.questions.put(1, closed))
  expect not is_allowed("lee", morning, db => db.questions.put(9, closed))
  expect not is_allowed("lee", morning, db => db.questions.put(2, gust))
  expect not is_allowed("lee", morning, db => db.questions.remove(1))
}

test "a question goes from one stage to another in just these ways" {
  stages: [(Str, Stage)] = [
    ("open", :open), ("closed", :closed), ("35", :scored(35)), ("36", :scored(36)),
    ("off", :called_off("A typo")),
  ]
  var allowed = List<Text>()
  for (from, earlier) in stages {
    for (to, later) in stages {
      was = Question { ..gust, stage: earlier }
      var moved = Question { ..gust, stage: later }
      if later is :scored(value) { moved = scored_by("lee", value) }
      if later is :called_off(_) { moved = called_off_by("lee", noon, was) }
      if from != to and may_edit("lee", noon, was, moved) { allowed.push("{from} > {to}") }
    }
  }

  expect allowed == [
    "open > closed", "open > off", "closed > 35", "closed > 36", "closed > off", "35 > 36",
    "35 > off", "36 > 35", "36 > off",
  ]
}

test "only a forecaster has ranges, and only they change them" {
  expect is_allowed("cy", morning, db => force_range(edit db, 1, "cy", 1, 2))
  expect not is_allowed(each("ann", "lee"), morning, db => force_range(edit db, 1, "cy", 1, 2))
  expect not is_allowed(each("ann", "lee"), morning, db => db.forecasts.remove((1, "cy")))
  lead = each("lee", "ada")
  expect not is_allowed(lead, morning, db => {
    db.players.put((1, lead), ())
    force_range(edit db, 1, lead, 1, 2)
  })

  in_anns_name = Private("ann", Forecast { range: Range { low: 1, high: 2 } })
  expect not is_allowed("cy", morning, db => db.forecasts.put((1, "cy"), in_anns_name))
}

test "from the deadline on, no range changes" {
  who = each("ann", "cy")
  expect is_allowed(who, noon - 1ms, db => force_range(edit db, 1, who, 1, 2))
  expect not is_allowed(who, noon, db => force_range(edit db, 1, who, 1, 2))
  expect not is_allowed(who, morning, db => force_range(edit db, each(2, 3, 4), who, 1, 2))
  expect not is_allowed("cy", noon, db => db.forecasts.remove((1, "cy")))
}

test "a range is within its question's limits" {
  expect is_allowed("ann", morning, db => force_range(edit db, 1, "ann", 0, 120))
  expect not is_allowed("ann", morning, db => force_range(edit db, 1, "ann", -0.01, 120))
  expect not is_allowed("ann", morning, db => force_range(edit db, 1, "ann", 0, 120.01))
}

test "someone who has a range in a season is one of its players" {
  expect not is_allowed("lee", morning, db => db.players.remove((1, "cy")))
  expect not is_allowed("bo", morning, db => force_range(edit db, 1, "bo", 1, 2))
}

test "only a lead who isn't playing decides a question, and only once it has closed" {
  expect is_allowed("lee", noon, db => db.questions.put(2, scored_by("lee", 35)))
  expect not is_allowed("lee", noon, db => db.questions.put(1, scored_by("lee", 35)))
  who = each("ann", "max")
  expect not is_allowed(who, noon, db => db.questions.put(2, scored_by(who, 35)))
}

test "only a lead who isn't playing calls a question off, and that's final" {
  who = each("lee", "ann", "max")
  (number, was) = each((1, gust), (2, Question { ..gust, stage: :closed }))
  called_off = called_off_by(who, morning, was)
  expect is_allowed(who, morning, db => db.questions.put(number, called_off)) == (who == "lee")
  expect not is_allowed("lee", noon, db => db.questions.put(4, scored_by("lee", 35)))
}

test "nobody in a season's standings decides anything in it, even with no range" {
  (who, was_playing, is_playing) = (each("lee", "ada"), each(false, true), each(false, true))
  var before = State {}, corrected = scored_by("lee", 35)
  before.questions.put(1, corrected)
  if was_playing { before.players.put((1, who), ()) }
  corrected.stage = :scored(36)
  corrected.readings.extend(scored_by(who, 36).readings)
  called_off = called_off_by(who, noon, scored_by("lee", 35))
  decided = each(corrected, called_off)
  expect passes_rules(before, who, noon, db => {
    db.questions.put(1, decided)
    if is_playing { db.players.put((1, who), ()) } else { db.players.remove((1, who)) }
  }) == not (was_playing or is_playing)

  expect passes_rules(before, who, noon, db => move_to_season(edit db, 2, who, noon))
    == not was_playing
}

test "every reading stays on show, with who recorded it" {
  var corrected = scored_by("ada", 36)
  expect not is_allowed("ada", noon, db => db.questions.put(3, corrected))
  corrected.readings.insert(0, scored_by("lee", 35).readings[0])
  expect is_allowed("ada", noon, db => db.questions.put(3, corrected))
  expect not is_allowed("lee", noon, db => db.questions.put(3, corrected))

  var called_off = called_off_by("lee", noon, scored_by("lee", 35))
  expect is_allowed("lee", noon, db => db.questions.put(3, called_off))
  called_off.readings.clear()
  expect not is_allowed("lee", noon, db => db.questions.put(3, called_off))
}

test "a call-off is saved with who made it, and when" {
  signed = called_off_by("lee", noon, gust)
  expect may_edit("lee", noon, gust, signed)
  expect not may_edit("ada", noon, gust, signed) and not may_edit("lee", morning, gust, signed)
  expect not may_edit("lee", noon, gust, Question { ..signed, call_off: none })
  expect not may_edit("ada", noon, signed, called_off_by("ada", noon, gust))
}

test "only closing shows a range, and nothing hides it again" {
  was = each(gust, Question { ..gust, stage: :closed }, scored_by("lee", 35))
  was_on_show = each(false, true)
  call_off = CallOff { lead_id: "lee", at: noon, was_on_show }
  expect may_edit("lee", noon, was, Question { ..was, stage: :called_off("No data"), call_off })
    == (was_on_show == (was != gust))
}

test "a question that was called off before names were saved keeps its ranges hidden" {
  expect not Question { ..scored_by("lee", 35), stage: :called_off("No data") }.shows_ranges()
}

test "once it's answered, a question can only be postponed" {
  postponed = Question { ..gust, deadline: noon + 1h }
  expect is_allowed("lee", morning, db => db.questions.put(1, postponed))
  expect not is_allowed("lee", noon, db => db.questions.put(1, postponed))

  hurried = Question { ..gust, deadline: noon - 1h }
  expect not is_allowed("lee", morning, db => db.questions.put(1, hurried))

  harsher = Question { ..postponed, terms: Terms { ..gust.terms, multiple: 20 } }
  expect not is_allowed("lee", morning, db => db.questions.put(1, harsher))
}

// Whether Lee may make this edit once season 1 is over.
fn is_allowed_later(make_edit: fn(edit State)) -> Bool {
  var before = State { season: 2 }
  before.season_names.put(1, "Dry season")
  before.questions.put(1, scored_by("lee", 35))
  passes_rules(before, "lee", morning, make_edit)
}

test "a finished season never changes" {
  expect is_allowed_later(db => db.questions.put(2, Question { ..gust, season: 2 }))
  expect not is_allowed_later(db => db.questions.put(2, gust))
  expect not is_allowed_later(db => db.season_names.put(1, "Wet season"))
  expect not is_allowed_later(db => db.players.put((1, "bo"), ()))
  called_off = called_off_by("lee", morning, scored_by("lee", 35))
  expect not is_allowed_later(db => db.questions.put(1, called_off))
}

test "a finished season's ranges never change, even on a question that was left open" {
  var before = State { season: each(1, 2) }
  before.questions.put(1, gust)
  before.players.put((1, "ann"), ())
  expect passes_rules(before, "ann", morning, db => force_range(edit db, 1, "ann", 1, 2))
    == (before.season == 1)
}

test "only a lead finishes a season, once it's settled" {
  expect is_allowed_later(db => move_to_season(edit db, 3, "lee", morning))
  other = each(1, 4)
  expect not is_allowed_later(db => move_to_season(edit db, other, "lee", morning))
  expect not is_allowed("lee", morning, db => move_to_season(edit db, 2, "lee", morning))
  expect not passes_rules(
    State {},
    "ann",
    morning,
    db => move_to_season(edit db, 2, "ann", morning),
  )
}

test "the change that finishes a season can't leave a question open in it" {
  expect not is_allowed_later(db => {
    db.questions.put(2, Question { ..gust, season: 2 })
    move_to_season(edit db, 3, "lee", morning)
  })
}

test "a season is saved with who finished it, and when" {
  expect not is_allowed_later(db => db.season = 3)
  expect not is_allowed_later(db => move_to_season(edit db, 3, "ada", morning))
  expect not is_allowed_later(db => move_to_season(edit db, 3, "lee", noon))

  // Nobody signs for an earlier season, or for one that isn't over.
  season = each(1, 2)
  expect not is_allowed_later(db => db.finishes.put(season, Signature {
    lead_id: "lee",
    at: morning,
  }))
}

// A start tests the saved rows like this, as one change from an empty State.
fn may_start_after(make_edit: fn(edit State)) -> Bool {
  var saved = State { season: 2 }
  saved.questions.put(1, scored_by("lee", 35))
  saved.players.put((1, "ann"), ())
  saved.players.put((2, "bo"), ())
  make_edit(edit saved)
  rules.forecasts_are_counted(State {}, saved)
}

test "every range belongs to one of its season's players" {
  expect may_start_after(db => force_range(edit db, 1, "ann", 30, 40))
  expect not may_start_after(db => force_range(edit db, 1, "bo", 30, 40))
  expect not may_start_after(db => force_range(edit db, 2, "ann", 30, 40))
  misfiled = Private("bo", Forecast { range: Range { low: 30, high: 40 } })
  expect not may_start_after(db => db.forecasts.put((1, "ann"), misfiled))
}

// ## Series

// Lee started this, and its three days close at noon on January 1, 2 and 3.
const gusts = Series {
  season: 1,
  plan: Plan {
    terms: gust.terms,
    schedule: Schedule {
      first_deadline: noon,
      first_date: time.date(noon),
      days: 3,
      days_ahead: 1,
    },
  },
  started: Signature { lead_id: "lee", at: morning },
}

fn gust_on(day: Int) -> Question {
  deadline = noon + 24h * day
  Question { ..gust, deadline, series_day: SeriesDay { series: 1, day, date: time.date(deadline) } }
}

fn stopped_by(lead_id: Str, at: Moment) -> Series {
  Series { ..gusts, stopped: Signature { lead_id, at } }
}

// Whether they may replace series 1, and post those questions from number 1 on.
fn may_move(user_id: Str, now: Moment, was: Series?, series: Series, posted: [Question]) -> Bool {
  var before = State {}
  if was is some(saved) { before.series.put(1, saved) }
  passes_rules(before, user_id, now, db => {
    db.series.put(1, series)
    for i, question in posted { db.questions.put(i + 1, question) }
  })
}

test "only a lead starts or stops a series, in their own name" {
  who = each("lee", "ann", "")
  started = Series { ..gusts, started: Signature { lead_id: who, at: morning } }
  expect may_move(who, morning, none, started, []) == (who == "lee")
  expect may_move(who, noon, gusts, stopped_by(who, noon), []) == (who == "lee")
  expect not may_move("ada", morning, none, gusts, [])
  expect not may_move("lee", noon, none, gusts, [])
  expect not may_move(
    "ada",
    noon,
    gusts,
    each(stopped_by("lee", noon), stopped_by("ada", morning)),
    [],
  )
  expect not may_move("lee", morning, none, Series { ..gusts, season: 2 }, [])
}

test "a series is never edited, removed or started again" {
  var edited = gusts
  match each(1, 2, 3) {
    1 => edited.plan.terms.multiple = 5
    2 => edited.plan.schedule.days = 4
    else => edited.started.lead_id = "ada"
  }

  expect not may_move("lee", morning, gusts, edited, [])
  expect not may_move(
    "ada",
    noon,
    stopped_by("lee", noon),
    each(gusts, stopped_by("ada", noon)),
    [],
  )

  var before = State {}
  before.series.put(1, gusts)
  expect not passes_rules(before, "lee", morning, db => db.series.remove(1))
}

const one_posted = Series { ..gusts, outcomes: [:posted(1)] }

test "a series posts with nobody signed in, from a day's opening until an hour before it closes" {
  expect may_move("", each(noon - 24h, noon - 1h), gusts, one_posted, [gust_on(0)])
  expect not may_move("", each(noon - 24h - 1ms, noon - 1h + 1ms), gusts, one_posted, [gust_on(0)])
}

test "a series posts just the terms, the deadline and the date that its lead set" {
  altered = each(
    Question { ..gust_on(0), terms: Terms { ..gust.terms, multiple: 5 } },
    Question { ..gust_on(0), deadline: noon + 1ms },
    Question { ..gust, series_day: SeriesDay { series: 1, day: 0, date: time.date(noon + 24h) } },
  )
  expect not may_move(each("", "lee"), morning, gusts, one_posted, [altered])
}

test "a series never posts a day twice, or one day too many" {
  who = each("", "lee")
  expect not may_move(who, morning, gusts, one_posted, [gust_on(0), gust_on(0)])
  expect not may_move(who, morning, gusts, gusts, [gust_on(0)])
  expect not may_move(who, morning, Series { ..gusts, outcomes: [:posted(7)] }, one_posted, [
    gust_on(0),
  ])
  expect not may_move(who, morning, one_posted, gusts, [])

  ended = Series { ..gusts, outcomes: [:missed, :missed, :missed] }
  longer = Series { ..gusts, outcomes: [:missed, :missed, :missed, :posted(1)] }
  expect not may_move(who, morning + 72h, ended, longer, [gust_on(3)])
}

test "a series never posts once it's stopped, or in another season" {
  stopped = stopped_by("lee", morning)
  posted = Series { ..stopped, outcomes: [:posted(1)] }
  expect not may_move("lee", morning, each(gusts, stopped), posted, [gust_on(0)])

  var before = State { season: 2 }
  before.series.put(1, each(gusts, one_posted))
  expect not passes_rules(before, "", morning, db => {
    db.series.put(1, one_posted)
    db.questions.put(1, Question { ..gust_on(0), season: 2 })
  })
}

test "a series passes a day only if it's posted or too late" {
  missed = Series { ..gusts, outcomes: [:missed] }
  expect may_move("", noon - 1h + 1ms, gusts, missed, [])
  expect not may_move("", noon - 1h, gusts, missed, [])
  expect not may_move("", morning, gusts, one_posted, [])
  expect not may_move("lee", morning, gusts, one_posted, [gust])
}

test "only a lead edits a series' question, and never its date" {
  postponed = Question { ..gust_on(0), deadline: noon + 30h }
  expect may_edit("lee", morning, gust_on(0), postponed)
  expect not may_edit(each("", "ann"), morning, gust_on(0), postponed)
  expect not may_edit("lee", morning, gust_on(0), each(gust, gust_on(1)))
  expect not may_edit("lee", morning, gust, gust_on(0))
}

test "a season isn't finished while a series has days left to post" {
  var before = State {}
  (series, is_over) = each(
    (gusts, false),
    (Series { ..gusts, outcomes: [:missed, :missed] }, false),
    (Series { ..gusts, outcomes: [:missed, :missed, :missed] }, true),
    (stopped_by("lee", morning), true),
  )
  before.series.put(1, series)
  expect passes_rules(before, "lee", morning, db => move_to_season(edit db, 2, "lee", morning))
    == is_over
}
