// Posts each day of a series as it comes due, or misses it if it's too late.
part proofs/series_days

import server/backend { Tx }
import server/jobs
import server/store
import ../share/schedule { least_notice }
import ./state { Question, QuestionIndexes, Series, SeriesDay, State, database }

pub type QuestionTable = store.Table<Int, Question, store.InMemory, QuestionIndexes>

// Runs until the server stops.
pub fn post_days_when_due() {
  jobs.when_due(database, db => db.series.times(it => it.opens), post_next_day)
}

// This takes one day at a time, so that several series catch up side by side.
fn post_next_day(edit db: State, edit tx: Tx, number: Int) {
  // The rules would all hold if nothing were ever posted.
  claim if (old db).series.row(number) is some(was)
      and was.stopped is none
      and was.outcomes.size < was.plan.schedule.days
      and was.plan.schedule.first_deadline
          + 24h * was.outcomes.size
          - 24h * was.plan.schedule.days_ahead
        <= tx.now {
    db.series.row(number)?.outcomes.size == was.outcomes.size + 1
  }

  var series = db.series.get(number) else panic("a series that's due is there")
  if not is_due(series, tx.now) { return }
  if series.season != db.season { panic("a season has no days to post when it's finished") }
  pass_day(edit db.questions, number, edit series, tx.now)
  db.series.put(number, series)
}

// For a series that's starting. This is given no more than it needs, so that privacy.stet can tell
// that no range affects it.
pub fn pass_due_days(
  edit questions: QuestionTable,
  series_number: Int,
  edit series: Series,
  now: Moment,
) {
  proved require series.outcomes.is_empty() and series.stopped is none
  claim series == Series { ..old series, outcomes: series.outcomes } and not is_due(series, now)
  claim has_posted(old questions, questions, series_number, series, now)

  while is_due(series, now) { pass_day(edit questions, series_number, edit series, now) }
}

fn is_due(series: Series, now: Moment) -> Bool {
  series.next_opening() is some(opening) and opening <= now
}

// Posts the series' next day, or misses it if it's too late.
fn pass_day(edit questions: QuestionTable, series_number: Int, edit series: Series, now: Moment) {
  day = series.outcomes.size
  deadline = series.plan.schedule.deadline(day)
  if deadline < now + least_notice { return series.outcomes.push(:missed) }
  number = questions.size() + 1
  questions.insert(number, Question {
    season: series.season,
    terms: series.plan.terms,
    deadline,
    series_day: SeriesDay { series: series_number, day, date: series.plan.schedule.date(day) },
  })

  series.outcomes.push(:posted(number))
}
