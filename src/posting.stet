// A lead posts questions, and edits those that are still open.
import calls { Edit }
import time
import server/backend { Now, Staff, Tx }
import ../share/terms { Terms }
import ./access
import ./state { Question, State }

pub data Posting { terms: Terms, deadline: Moment }

// `date` is the one that it's about, if a series posted it.
pub data Revisable { posting: Posting, date: time.Date?, is_answered: Bool }

// The terms of the last few different questions, newest first, for asking one again.
export query recent_terms(_: Staff, db: State) -> List<Terms> {
  var recent = List<Terms>()
  for question in db.questions.all().reversed().limit(50).values() {
    if recent.all(terms => terms.title != question.terms.title) { recent.push(question.terms) }
  }

  recent.truncate(6)
  recent
}

// Returns the new question's number.
export mutation post(_: Staff, edit db: State, edit tx: Tx, posting: Posting) -> Int {
  claim succeeds == (tx.now < posting.deadline <= tx.now + 24h * 366)

  // It's saved as it was entered, and takes no other question's place.
  claim if succeeds {
    (old db).questions.row(result) is none
      and db.questions.row(result)
        == Question { season: db.season, terms: posting.terms, deadline: posting.deadline }
      and db.questions.differs_only_at(old db.questions, result)
  }

  check_deadline(posting.deadline, tx.now)
  number = db.questions.size() + 1
  Posting { terms, deadline } = posting
  db.questions.insert(number, Question { season: db.season, terms, deadline })
  number
}

export query to_revise(staff: Staff, db: State, now: Now, number: Int) -> Revisable {
  Question { terms, deadline, series_day, .. } = access.question_to_revise(db, staff, now, number)
  Revisable {
    posting: Posting { terms, deadline },
    date: series_day?.date,
    is_answered: db.is_answered(number),
  }
}

export mutation revise(
  staff: Staff,
  edit db: State,
  edit tx: Tx,
  number: Int,
  change: Edit<Posting>,
) -> Posting {
  // It's saved as it was entered, and no other question is touched.
  claim if succeeds {
    every was: Posting, typed: Posting {
      if identical(change, Edit.of(was, typed)) {
        (old db).questions.row(number) is some(before)
          and db.questions.row(number)
            == Question { ..before, terms: typed.terms, deadline: typed.deadline }
      }
    }
  }

  claim db.questions.differs_only_at(old db.questions, number)

  // An open question can always be postponed, and freely edited while it has no answer.
  claim every typed: Posting {
    if (old db).questions.row(number) is some(was)
        and was.season == db.season
        and was.stage is :open
        and tx.now < was.deadline
        and identical(change, Edit.of(Posting { terms: was.terms, deadline: was.deadline }, typed))
        and tx.now < typed.deadline <= tx.now + 24h * 366
        and (db.forecasts.count_in(:under(number)) == 0
          or (typed.terms == was.terms and typed.deadline >= was.deadline)) {
      succeeds
    }
  }

  question = access.question_to_revise(db, staff, tx.now, number)
  revised = change.over(Posting { terms: question.terms, deadline: question.deadline })
  check_deadline(revised.deadline, tx.now)
  if db.is_answered(number) { check_only_postponed(question, revised) }
  db.questions.put(number, Question {
    ..question,
    terms: revised.terms,
    deadline: revised.deadline,
  })

  revised
}

fn check_only_postponed(question: Question, revised: Posting) {
  if revised.terms != question.terms {
    fail calls.invalid("Someone has answered, so only the deadline can change.")
  }

  if revised.deadline < question.deadline {
    fail calls.invalid(
      "Someone has answered, so the deadline can only be later.",
      field: "deadline",
    )
  }
}

fn check_deadline(deadline: Moment, now: Moment) {
  if deadline <= now {
    fail calls.invalid("That time has already passed.", field: "deadline")
  }

  check_within_a_year(deadline, now, "deadline")
}

pub fn check_within_a_year(deadline: Moment, now: Moment, field: Str) {
  if deadline > now + 24h * 366 {
    fail calls.invalid("That's over a year away. Check the date.", field: field)
  }
}
