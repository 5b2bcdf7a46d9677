// A season's series, as everyone reads them.
import time
import server/backend { Now, User }
import ../share/schedule { Plan }
import ./access
import ./seasons { Season }
import ./signatures { Signed }
import ./state { Question, Series, State }

// `missed` has the dates that those days were about.
pub data Summary {
  key number: Int,
  plan: Plan,
  started: Signed,
  stopped: Signed?,
  next_opening: Moment?,
  days_left: Int,
  missed: List<time.Date>,
  open: List<OpenQuestion>,
}

// The newest comes first.
pub data Listing { season: Season, series: List<Summary>, must_stand_aside: Bool }

export query all(user: User, db: State, now: Now, season_number: Int?) -> Listing {
  season = seasons.find(db, user, season_number)
  found = access.series(db, user, season.number).reversed()
  open = open_questions(db, now)
  Listing {
    season,
    series: found.map(((number, series)) => summary(db, number, series, open)),
    must_stand_aside: access.must_stand_aside(db, user, season.number),
  }
}

fn summary(db: State, number: Int, series: Series, open: [OpenQuestion]) -> Summary {
  Summary {
    number,
    plan: series.plan,
    started: signatures.signed(db, series.started),
    stopped: series.stopped.map(signature => signatures.signed(db, signature)),
    next_opening: series.next_opening(),
    days_left: series.days_left(),
    missed: missed_dates(series),
    open: open.filter(it => it.series == number),
  }
}

fn missed_dates(series: Series) -> List<time.Date> {
  var dates = List<time.Date>()
  for day, outcome in series.outcomes {
    if outcome is :missed { dates.push(series.plan.schedule.date(day)) }
  }

  dates
}

// ## Their open questions

// A series' question that can still be answered, and the date that it's about.
pub data OpenQuestion { key number: Int, series: Int, date: time.Date }

pub spec fn is_open_in(db: State, series: Int, number: Int, now: Moment) -> Bool {
  db.questions.row(number) is some(asked)
    and asked.series_day?.series == series
    and asked.stage is :open
    and now < asked.deadline
}

// Those of every series, in order of number.
pub fn open_questions(db: State, now: Moment) -> List<OpenQuestion> {
  // A claim in series.stet calls this too, so only this one would notice a question that it missed.
  claim every listed: OpenQuestion {
    result.has(listed)
      == (is_open_in(db, listed.series, listed.number, now)
        and db.questions.row(listed.number)?.series_day?.date == listed.date)
  }

  rows = db.questions.all_by(it => it.closes.index).to_list()
  prove every number: Int {
    if db.questions.row(number) is some(asked) and asked.stage is :open {
      rows.has((number, asked))
    }
  }

  found = rows.map(((number, question)) => if_open(number, question, now)).filter_map(it => it)
  found.sorted_by(it => it.number)
}

fn if_open(number: Int, question: Question, now: Moment) -> OpenQuestion? {
  if not question.is_open_at(now) { return none }
  posted = try question.series_day
  OpenQuestion { number, series: posted.series, date: posted.date }
}
