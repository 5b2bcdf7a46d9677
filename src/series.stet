// A lead starts or stops a series, and the server then posts its question for each day.
import calls { Seen }
import time
import server/backend { Now, Staff, Tx, User }
import server/jobs
import server/store
import ../share/schedule { Plan, least_notice }
import ./access
import ./owed
import ./posting
import ./seasons { Season }
import ./signatures { Signed }
import ./state {
  CallOff, Question, QuestionIndexes, Reason, Series, SeriesDay, Signature, State, database,
}

type Questions = store.Table<Int, Question, store.InMemory, QuestionIndexes>

// A series' question that can still be answered, and the date that it's about.
pub data OpenQuestion { key number: Int, series: Int, date: time.Date }

// A series as everyone reads it. `missed` has the dates that those days were about.
pub data Summary {
  key number: Int,
  plan: Plan,
  started: Signed,
  stopped: Signed?,
  next_opening: Moment?,
  days_left: Int,
  missed: List<time.Date>,
  open: List<OpenQuestion>,
}

// The newest comes first.
pub data Listing { season: Season, series: List<Summary>, must_stand_aside: Bool }

export query list(user: User, db: State, now: Now, season_number: Int?) -> Listing {
  season = seasons.find(db, user, season_number)
  found = access.series(db, user, season.number).reversed()
  open = open_questions(db, now)
  Listing {
    season,
    series: found.map(((number, series)) => summary(db, number, series, open)),
    must_stand_aside: access.must_stand_aside(db, user, season.number),
  }
}

spec fn is_open_in(db: State, series: Int, number: Int, now: Moment) -> Bool {
  db.questions.row(number) is some(asked)
    and asked.series_day?.series == series
    and asked.stage is :open
    and now < asked.deadline
}

// Those of every series, in order of number.
fn open_questions(db: State, now: Moment) -> List<OpenQuestion> {
  // A claim below calls this too, so only this one would notice a question that it missed.
  claim every listed: OpenQuestion {
    result.has(listed)
      == (is_open_in(db, listed.series, listed.number, now)
        and db.questions.row(listed.number)?.series_day?.date == listed.date)
  }

  rows = db.questions.all_by(it => it.closes.index).to_list()
  prove every number: Int {
    if db.questions.row(number) is some(asked) and asked.stage is :open {
      rows.has((number, asked))
    }
  }

  found = rows.map(((number, question)) => if_open(number, question, now)).filter_map(it => it)
  prove every (number, question) in rows {
    if if_open(number, question, now) is some(listed) { found.has(listed) }
  }

  found.sorted_by(it => it.number)
}

fn if_open(number: Int, question: Question, now: Moment) -> OpenQuestion? {
  if not question.is_open_at(now) { return none }
  posted = try question.series_day
  OpenQuestion { number, series: posted.series, date: posted.date }
}

fn summary(db: State, number: Int, series: Series, open: [OpenQuestion]) -> Summary {
  Summary {
    number,
    plan: series.plan,
    started: signatures.signed(db, series.started),
    stopped: series.stopped.map(signature => signatures.signed(db, signature)),
    next_opening: series.next_opening(),
    days_left: series.days_left(),
    missed: missed_dates(series),
    open: open.filter(it => it.series == number),
  }
}

fn missed_dates(series: Series) -> List<time.Date> {
  var dates = List<time.Date>()
  for day, outcome in series.outcomes {
    if outcome is :missed { dates.push(series.plan.schedule.date(day)) }
  }

  dates
}

// Returns the new series' number.
export mutation start(_: Staff, edit db: State, edit tx: Tx, plan: Plan) -> Int {
  claim succeeds == (tx.now + 1h <= plan.schedule.first_deadline <= tx.now + 24h * 366)

  // It's saved as it was entered, and takes no other series' place.
  claim if succeeds {
    (old db).series.row(result) is none
      and db.series.row(result)?.plan == plan
      and db.series.differs_only_at(old db.series, result)
  }

  // Every day that's already due is posted at once.
  claim every day in 0..plan.schedule.days {
    if succeeds
        and plan.schedule.first_deadline + 24h * day - 24h * plan.schedule.days_ahead <= tx.now {
      db.series.row(result) is some(saved) and saved.outcomes.get(day) is some(:posted(_))
    }
  }

  field = "schedule.first_deadline"
  if plan.schedule.first_deadline < tx.now + least_notice {
    fail calls.invalid("The first deadline has to be at least an hour away.", field: field)
  }

  posting.check_within_a_year(plan.schedule.first_deadline, tx.now, field)
  number = db.series.size() + 1
  started = signatures.sign(tx)
  var series = Series { season: db.season, plan, started }

  // These aren't left to the job, by when the first could have under an hour to go.
  pass_due_days(edit db.questions, number, edit series, tx.now)
  db.series.insert(number, series)
  number
}

// A series can't be edited, so its number says all that the lead was looking at.
export mutation stop(_: Staff, edit db: State, edit tx: Tx, number: Int) {
  claim succeeds
    == ((old db).series.row(number) is some(was)
      and was.season == db.season
      and was.stopped is none
      and was.outcomes.size < was.plan.schedule.days)
  claim if succeeds { db.series.row(number)?.stopped is not none }

  // No other series is touched, and nor is any question or range.
  claim db.series.differs_only_at(old db.series, number)
  claim identical(db, State { ..old db, series: db.series })

  claim every season: Int, player_id: Text {
    owed.total(db, season, player_id) == owed.total(old db, season, player_id)
  }

  var series = series_to_stop(db, number)
  series.stopped = signatures.sign(tx)
  db.series.put(number, series)
}

// What a lead goes by in calling off a series' open questions. `days_left` tells of one that has
// both opened and gone since they looked.
pub data Remaining { open: List<OpenQuestion>, days_left: Int }

// For a series that was badly put. Unlike `stop`, this isn't for a lead who is in the standings.
export mutation stop_and_call_off(
  _: Staff,
  edit db: State,
  edit tx: Tx,
  number: Int,
  seen: Seen<Remaining>,
  reason: Reason,
) {
  claim if fails { identical(db, old db) }
  claim if succeeds { db.series.row(number)?.stopped is not none }

  // Just its open questions are called off, and their ranges stay sealed.
  claim every asked: Int {
    if succeeds and is_open_in(old db, number, asked, tx.now) {
      (old db).questions.row(asked) is some(was)
        and db.questions.row(asked) == Question {
          ..was,
          stage: :called_off(reason),
          call_off: CallOff { lead_id: tx.user_id, at: tx.now, was_on_show: false },
        }
    } else {
      identical(db.questions.row(asked), (old db).questions.row(asked))
    }
  }

  claim db.series.differs_only_at(old db.series, number)
  claim identical(db, State { ..old db, series: db.series, questions: db.questions })

  // No question is touched that the lead wasn't shown, and nobody's total changes.
  claim every asked: Int {
    seen.value.open.any(it => it.number == asked)
      or identical(db.questions.row(asked), (old db).questions.row(asked))
  }

  claim every season: Int, player_id: Text {
    owed.total(db, season, player_id) == owed.total(old db, season, player_id)
  }

  claim succeeds
    == (access.is_neutral_lead(old db, old tx)
      and (old db).series.row(number) is some(was)
      and was.season == db.season
      and was.stopped is none
      and 0 < seen.value.days_left == was.plan.schedule.days - was.outcomes.size
      and seen.value.open == open_questions(old db, tx.now).filter(it => it.series == number))

  access.check_is_neutral_lead(db, tx)
  series = series_to_stop(db, number)
  open = open_questions(db, tx.now).filter(it => it.series == number)
  seen.check_unchanged(Remaining { open, days_left: series.days_left() })

  numbers = open.map(it => it.number)
  prove every asked in numbers { is_open_in(db, number, asked, tx.now) }
  prove every asked: Int {
    if is_open_in(db, number, asked, tx.now) and db.questions.row(asked)?.series_day is some(day) {
      open.has(OpenQuestion { number: asked, series: number, date: day.date })
        and numbers.has(asked)
    }
  }

  signed = signatures.sign(tx)
  call_off_each(edit db.questions, db.season, numbers, reason, signed)
  db.series.put(number, Series { ..series, stopped: signed })
  proof owed.same_totals(old db, db)
}

// Like `pass_due_days`, this is given no ranges.
fn call_off_each(
  edit questions: Questions,
  season: Int,
  numbers: [Int],
  reason: Reason,
  signed: Signature,
) {
  claim every number: Int {
    if numbers.has(number) {
      (old questions).row(number) is some(was)
        and was.season == season
        and questions.row(number) == Question {
          ..was,
          stage: :called_off(reason),
          call_off: CallOff {
            lead_id: signed.lead_id,
            at: signed.at,
            was_on_show: was.shows_ranges(),
          },
        }
    } else {
      identical(questions.row(number), (old questions).row(number))
    }
  }

  called_off = numbers.map(number => {
    var question = questions.get(number) else panic("an open question is there")
    if question.season != season { panic("a season has no open questions when it's finished") }
    question.mark_called_off(reason, signed)
    question
  })

  for i, number in numbers {
    invariant every j in 0..i { questions.row(numbers[j]) == called_off[j] }
    invariant every other: Int {
      numbers.has(other) or identical(questions.row(other), (old questions).row(other))
    }

    questions.put(number, called_off[i])
  }
}

fn series_to_stop(db: State, number: Int) -> Series {
  series = db.series.get(number) else fail calls.not_found("There's no such series.")
  if series.stopped is not none { fail calls.invalid("That series has already been stopped.") }
  if series.days_left() == 0 or series.season != db.season {
    fail calls.invalid("That series has no days left to post.")
  }

  series
}

// Runs until the server stops.
pub fn post_days_when_due() {
  jobs.when_due(database, db => db.series.times(it => it.opens), post_next_day)
}

// This takes one day at a time, so that several series catch up side by side.
fn post_next_day(edit db: State, edit tx: Tx, number: Int) {
  // The rules would all hold if nothing were ever posted.
  claim if (old db).series.row(number) is some(was)
      and was.stopped is none
      and was.outcomes.size < was.plan.schedule.days
      and was.plan.schedule.first_deadline
          + 24h * was.outcomes.size
          - 24h * was.plan.schedule.days_ahead
        <= tx.now {
    db.series.row(number)?.outcomes.size == was.outcomes.size + 1
  }

  var series = db.series.get(number) else panic("a series that's due is there")
  if not is_due(series, tx.now) { return }
  if series.season != db.season { panic("a season has no days to post when it's finished") }
  pass_day(edit db.questions, number, edit series, tx.now)
  db.series.put(number, series)
}

fn is_due(series: Series, now: Moment) -> Bool {
  series.next_opening() is some(opening) and opening <= now
}

// This is given no more than it needs, so that privacy.stet can tell that no range affects it.
fn pass_due_days(edit questions: Questions, series_number: Int, edit series: Series, now: Moment) {
  proved require series.outcomes.is_empty() and series.stopped is none
  claim series == Series { ..old series, outcomes: series.outcomes } and not is_due(series, now)
  claim has_posted(old questions, questions, series_number, series, now)

  while is_due(series, now) {
    invariant series == Series { ..old series, outcomes: series.outcomes }
    invariant has_posted(old questions, questions, series_number, series, now)

    pass_day(edit questions, series_number, edit series, now)
  }
}

// Whether the questions that were added are just the series' days so far, each posted in time.
spec fn has_posted(
  before: Questions,
  after: Questions,
  series_number: Int,
  series: Series,
  now: Moment,
) -> Bool {
  schedule = series.plan.schedule
  series.outcomes.size <= schedule.days
    and (every number: Int {
      identical(after.row(number), before.row(number))
        or (before.row(number) is none
          and after.row(number) is some(question)
          and question.series_day is some(posted)
          and posted.series == series_number
          and series.outcomes.get(posted.day) == :posted(number)
          and schedule.first_date.plus_days(posted.day) == posted.date
          and schedule.opening(posted.day) <= now
          and now + 1h <= question.deadline
          and question == Question {
            season: series.season,
            terms: series.plan.terms,
            deadline: schedule.deadline(posted.day),
            series_day: posted,
          })
    })
    and every day, outcome in series.outcomes {
      match outcome {
        :posted(number) => after.row(number)?.series_day is some(posted)
          and posted.series == series_number
          and posted.day == day
        :missed => schedule.deadline(day) < now + 1h
      }
    }
}

// Posts the series' next day, or misses it if it's too late.
fn pass_day(edit questions: Questions, series_number: Int, edit series: Series, now: Moment) {
  day = series.outcomes.size
  deadline = series.plan.schedule.deadline(day)
  if deadline < now + least_notice { return series.outcomes.push(:missed) }
  number = questions.size() + 1
  questions.insert(number, Question {
    season: series.season,
    terms: series.plan.terms,
    deadline,
    series_day: SeriesDay { series: series_number, day, date: series.plan.schedule.date(day) },
  })

  series.outcomes.push(:posted(number))
}
