// A lead starts or stops a series. series_days.stet posts its questions, and series_list.stet
// lists it.
import calls { Seen }
import server/backend { Staff, Tx }
import ../share/schedule { Plan, least_notice }
import ./access
import ./owed
import ./posting
import ./series_days { QuestionTable }
import ./series_list { OpenQuestion, is_open_in, open_questions }
import ./signatures
import ./state { CallOff, Question, Reason, Series, Signature, State }

// Returns the new series' number.
export mutation start(_: Staff, edit db: State, edit tx: Tx, plan: Plan) -> Int {
  claim succeeds == (tx.now + 1h <= plan.schedule.first_deadline <= tx.now + 24h * 366)

  // It's saved as it was entered, and takes no other series' place.
  claim if succeeds {
    (old db).series.row(result) is none
      and db.series.row(result)?.plan == plan
      and db.series.differs_only_at(old db.series, result)
  }

  // Every day that's already due is posted at once.
  claim every day in 0..plan.schedule.days {
    if succeeds
        and plan.schedule.first_deadline + 24h * day - 24h * plan.schedule.days_ahead <= tx.now {
      db.series.row(result) is some(saved) and saved.outcomes.get(day) is some(:posted(_))
    }
  }

  field = "schedule.first_deadline"
  if plan.schedule.first_deadline < tx.now + least_notice {
    fail calls.invalid("The first deadline has to be at least an hour away.", field: field)
  }

  posting.check_within_a_year(plan.schedule.first_deadline, tx.now, field)
  number = db.series.size() + 1
  started = signatures.sign(tx)
  var series = Series { season: db.season, plan, started }

  // These aren't left to the job, by when the first could have under an hour to go.
  series_days.pass_due_days(edit db.questions, number, edit series, tx.now)
  db.series.insert(number, series)
  number
}

// A series can't be edited, so its number says all that the lead was looking at.
export mutation stop(_: Staff, edit db: State, edit tx: Tx, number: Int) {
  claim succeeds
    == ((old db).series.row(number) is some(was)
      and was.season == db.season
      and was.stopped is none
      and was.outcomes.size < was.plan.schedule.days)
  claim if succeeds { db.series.row(number)?.stopped is not none }

  // No other series is touched, and nor is any question or range.
  claim db.series.differs_only_at(old db.series, number)
  claim identical(db, State { ..old db, series: db.series })

  claim every season: Int, player_id: Text {
    owed.total(db, season, player_id) == owed.total(old db, season, player_id)
  }

  var series = series_to_stop(db, number)
  series.stopped = signatures.sign(tx)
  db.series.put(number, series)
}

// What a lead goes by in calling off a series' open questions. `days_left` tells of one that has
// both opened and gone since they looked.
pub data Remaining { open: List<OpenQuestion>, days_left: Int }

// For a series that was badly put. Unlike `stop`, this isn't for a lead who is in the standings.
export mutation stop_and_call_off(
  _: Staff,
  edit db: State,
  edit tx: Tx,
  number: Int,
  seen: Seen<Remaining>,
  reason: Reason,
) {
  claim if fails { identical(db, old db) }
  claim if succeeds { db.series.row(number)?.stopped is not none }

  // Just its open questions are called off, and their ranges stay sealed.
  claim every asked: Int {
    if succeeds and is_open_in(old db, number, asked, tx.now) {
      (old db).questions.row(asked) is some(was)
        and db.questions.row(asked) == Question {
          ..was,
          stage: :called_off(reason),
          call_off: CallOff { lead_id: tx.user_id, at: tx.now, was_on_show: false },
        }
    } else {
      identical(db.questions.row(asked), (old db).questions.row(asked))
    }
  }

  claim db.series.differs_only_at(old db.series, number)
  claim identical(db, State { ..old db, series: db.series, questions: db.questions })

  // No question is touched that the lead wasn't shown, and nobody's total changes.
  claim every asked: Int {
    seen.value.open.any(it => it.number == asked)
      or identical(db.questions.row(asked), (old db).questions.row(asked))
  }

  claim every season: Int, player_id: Text {
    owed.total(db, season, player_id) == owed.total(old db, season, player_id)
  }

  claim succeeds
    == (access.is_neutral_lead(old db, old tx)
      and (old db).series.row(number) is some(was)
      and was.season == db.season
      and was.stopped is none
      and 0 < seen.value.days_left == was.plan.schedule.days - was.outcomes.size
      and seen.value.open == open_questions(old db, tx.now).filter(it => it.series == number))

  access.check_is_neutral_lead(db, tx)
  series = series_to_stop(db, number)
  open = open_questions(db, tx.now).filter(it => it.series == number)
  seen.check_unchanged(Remaining { open, days_left: series.days_left() })

  numbers = open.map(it => it.number)
  prove every asked in numbers { is_open_in(db, number, asked, tx.now) }
  prove every asked: Int {
    if is_open_in(db, number, asked, tx.now) and db.questions.row(asked)?.series_day is some(day) {
      open.has(OpenQuestion { number: asked, series: number, date: day.date })
        and numbers.has(asked)
    }
  }

  signed = signatures.sign(tx)
  call_off_each(edit db.questions, db.season, numbers, reason, signed)
  db.series.put(number, Series { ..series, stopped: signed })
  proof owed.same_totals(old db, db)
}

// This is given no more than it needs, so that privacy.stet can tell that no range affects it.
fn call_off_each(
  edit questions: QuestionTable,
  season: Int,
  numbers: [Int],
  reason: Reason,
  signed: Signature,
) {
  claim every number: Int {
    if numbers.has(number) {
      (old questions).row(number) is some(was)
        and was.season == season
        and questions.row(number) == Question {
          ..was,
          stage: :called_off(reason),
          call_off: CallOff {
            lead_id: signed.lead_id,
            at: signed.at,
            was_on_show: was.shows_ranges(),
          },
        }
    } else {
      identical(questions.row(number), (old questions).row(number))
    }
  }

  called_off = numbers.map(number => {
    var question = questions.get(number) else panic("an open question is there")
    if question.season != season { panic("a season has no open questions when it's finished") }
    question.mark_called_off(reason, signed)
    question
  })

  for i, number in numbers {
    invariant every j in 0..i { questions.row(numbers[j]) == called_off[j] }
    invariant every other: Int {
      numbers.has(other) or identical(questions.row(other), (old questions).row(other))
    }

    questions.put(number, called_off[i])
  }
}

fn series_to_stop(db: State, number: Int) -> Series {
  series = db.series.get(number) else fail calls.not_found("There's no such series.")
  if series.stopped is not none { fail calls.invalid("That series has already been stopped.") }
  if series.days_left() == 0 or series.season != db.season {
    fail calls.invalid("That series has no days left to post.")
  }

  series
}
