// The rules that `State.rules` holds every change to. Each compares the State before and after it.
import server/private_rows { Private }
import server/saved_state { Tx }
import ../share/joining { full_season }
import ../share/schedule { Plan }
import ../share/terms { Terms }
import ./roles { Role }
import ./state { Forecast, Outcome, Reading, Signature, Stage, State, name_key }

fn is_lead(tx: Tx) -> Bool { tx.role >= Role.lead.rank() }

fn signed_by(tx: Tx) -> Signature { Signature { lead_id: tx.user_id, at: tx.now } }

// ## People

pub fn names_are_guarded(before: State, after: State, tx: Tx) -> Bool {
  after.names.all_changes(before.names, (user_id, _, _) => user_id == tx.user_id or is_lead(tx))
}

pub fn new_names_are_free(before: State, after: State, tx: Tx) -> Bool {
  after.names.all_changes(before.names, (user_id, old_name, new_name) => {
    wanted = name_key(new_name else return true)
    if old_name is some(was) and name_key(was) == wanted { return true }
    holders = after.names.all_with_key(it => it.by_key, wanted).keys()
    holders.all(id => id == user_id or tx.members.get(id) is none)
  })
}

pub fn roster_is_guarded(before: State, after: State, tx: Tx) -> Bool {
  after.players.all_changes(before.players, ((season, user_id), _, player) => {
    season == after.season and (is_lead(tx) or (user_id == tx.user_id and player is not none))
  })
}

// Someone who has a range is let off, since `players_stay` needs them there.
pub fn roster_has_room(before: State, after: State, tx: Tx) -> Bool {
  after.players.all_changes(before.players, ((season, user_id), _, _) => {
    is_lead(tx) or before.players.count_under(season) < full_season or after.has_played(user_id)
  })
}

pub fn players_stay(before: State, after: State) -> Bool {
  leavers_have_not_played = after.players.all_changes(before.players, ((_, user_id), _, player) => {
    player is not none or not after.has_played(user_id)
  })

  leavers_have_not_played
    and after.forecasts.all_changes(before.forecasts, ((number, user_id), _, stored) => {
      if stored is none { return true }
      after.questions.get(number) is some(question)
        and after.players.has((question.season, user_id))
    })
}

// ## Questions

// `days_are_as_planned` says which questions a series may post.
pub fn posted_in_time(before: State, after: State, tx: Tx) -> Bool {
  after.questions.all_changes(before.questions, (_, old_question, new_question) => {
    question = new_question else return true
    if old_question is some(was)
        and was.terms == question.terms
        and was.deadline == question.deadline {
      return true
    }

    is_from_series = old_question is none and question.series_day is not none
    (is_lead(tx) or is_from_series) and tx.now < question.deadline
  })
}

pub fn terms_hold(before: State, after: State, tx: Tx) -> Bool {
  after.questions.all_changes(before.questions, (number, old_question, new_question) => {
    (some(was), some(question)) = (old_question, new_question) else return true
    if question.terms == was.terms and question.deadline == was.deadline { return true }
    is_postponed = question.terms == was.terms and question.deadline > was.deadline
    was.stage is :open
      and tx.now < was.deadline
      and (is_postponed or before.forecasts.count_under(number) == 0)
  })
}

pub fn stages_are_in_order(before: State, after: State, tx: Tx) -> Bool {
  after.questions.all_changes(before.questions, (_, old_question, new_question) => {
    question = new_question else return false
    may_follow(old_question?.stage, question.stage, is_due: tx.now >= question.deadline)
  })
}

// A new question has no earlier stage.
table may_follow(earlier: Stage?, later: Stage, is_due: Bool) -> Bool {
  none or some(:open)               | :open          | _    => true
  some(:open)                       | :closed        | true => true
  some(:closed) or some(:scored(_)) | :scored(_)     | _    => true
  some(:open) or some(:closed)      | :called_off(_) | _    => true
  some(:scored(_))                  | :called_off(_) | _    => true
  _                                 | _              | _    => false
}

pub fn judges_are_neutral(before: State, after: State, tx: Tx) -> Bool {
  after.questions.all_changes(before.questions, (_, _, new_question) => {
    question = new_question else return true
    question.stage is :open | :closed or is_neutral_lead(before, after, tx, question.season)
  })
}

// Both rosters count, or one change could decide something as it takes its author off or on.
fn is_neutral_lead(before: State, after: State, tx: Tx, season: Int) -> Bool {
  is_lead(tx)
    and not before.players.has((season, tx.user_id))
    and not after.players.has((season, tx.user_id))
}

pub fn readings_are_logged(before: State, after: State, tx: Tx) -> Bool {
  after.questions.all_changes(before.questions, (_, old_question, new_question) => {
    question = new_question else return true
    var expected: List<Reading> = old_question?.readings else []
    if question.stage is :scored(value) and old_question?.stage != question.stage {
      expected.push(Reading { value, lead_id: tx.user_id, at: tx.now })
    }

    question.readings == expected
  })
}

// `stages_are_in_order` keeps it from changing afterward.
pub fn call_offs_are_signed(before: State, after: State, tx: Tx) -> Bool {
  after.questions.all_changes(before.questions, (_, _, new_question) => {
    question = new_question else return true
    question.stage is not :called_off(_)
      or (question.call_off is some(made) and made.lead_id == tx.user_id and made.at == tx.now)
  })
}

// Closing is the one change that may alter who sees a question's ranges.
pub fn ranges_stay_as_shown(before: State, after: State) -> Bool {
  after.questions.all_changes(before.questions, (_, old_question, new_question) => {
    (some(was), some(question)) = (old_question, new_question) else return true
    question.shows_ranges() == (was.shows_ranges() or question.stage is :closed)
  })
}

// ## Series
// These work out each day's times for themselves, so that a slip in share/schedule.stet shows.

pub fn series_are_guarded(before: State, after: State, tx: Tx) -> Bool {
  after.series.all_changes(before.series, (_, old_series, new_series) => {
    series = new_series else return false
    if series.season != before.season or series.season != after.season { return false }
    was = old_series
      else return is_lead(tx) and series.started == signed_by(tx) and series.stopped is none
    is_unedited =
      series.season == was.season and series.plan == was.plan and series.started == was.started
    is_unedited
      and was.stopped is none
      and (series.stopped is none or (is_lead(tx) and series.stopped == signed_by(tx)))
  })
}

// A day has one outcome, which never changes, so no second question can pass this for it.
pub fn days_are_as_planned(before: State, after: State, tx: Tx) -> Bool {
  after.questions.all_changes(before.questions, (number, old_question, new_question) => {
    question = new_question else return true
    if old_question is some(was) { return question.series_day == was.series_day }
    posted = question.series_day else return true
    series = after.series.get(posted.series) else return false
    Plan { terms, schedule } = series.plan
    series.stopped is none
      and series.season == question.season
      and series.outcomes.get(posted.day) == :posted(number)
      and question.terms == terms
      and question.deadline == schedule.first_deadline + 24h * posted.day
      and schedule.first_date.plus_days(posted.day) == posted.date
      and question.deadline - 24h * schedule.days_ahead <= tx.now
      and tx.now + 1h <= question.deadline
  })
}

pub fn outcomes_are_true(before: State, after: State, tx: Tx) -> Bool {
  after.series.all_changes(before.series, (id, old_series, new_series) => {
    series = new_series else return true
    earlier: List<Outcome> = old_series?.outcomes else []
    earlier.size <= series.outcomes.size and every day, outcome in series.outcomes {
      if day < earlier.size {
        outcome == earlier[day]
      } else {
        day < series.plan.schedule.days and match outcome {
          :posted(number) => after.questions.get(number)?.series_day is some(posted)
            and posted.series == id
            and posted.day == day
          :missed => series.plan.schedule.first_deadline + 24h * day < tx.now + 1h
        }
      }
    }
  })
}

// ## Forecasts

pub fn forecasts_are_own(before: State, after: State, tx: Tx) -> Bool {
  after.forecasts.all_changes(before.forecasts, ((_, user_id), _, stored) => {
    user_id == tx.user_id and not is_lead(tx) and (stored is none or stored?.owner == user_id)
  })
}

pub fn forecasts_are_counted(before: State, after: State) -> Bool {
  after.forecasts.all_changes(before.forecasts, ((number, user_id), _, new_row) => {
    stored = new_row else return true
    stored.owner == user_id
      and after.questions.get(number) is some(question)
      and after.players.has((question.season, user_id))
  })
}

pub fn forecasts_are_in_time(before: State, after: State, tx: Tx) -> Bool {
  after.forecasts.all_changes(before.forecasts, ((number, _), _, _) => {
    question = before.questions.get(number) else return false
    question.stage is :open and tx.now < question.deadline
  })
}

pub fn forecasts_are_within_limits(before: State, after: State) -> Bool {
  after.forecasts.all_changes(before.forecasts, ((number, _), _, new_row) => {
    stored = new_row else return true
    after.questions.get(number) is some(question) and is_within_limits(stored, question.terms)
  })
}

fn is_within_limits(stored: Private<Forecast>, terms: Terms) -> Bool {
  forecast = stored.read(private_rows.read_as(stored.owner)) else return false
  terms.lowest <= forecast.range.low and forecast.range.high <= terms.highest
}

// ## Seasons

// `roster_is_guarded` covers its players.
pub fn past_is_fixed(before: State, after: State) -> Bool {
  after.questions.all_old_rows(before.questions, question => question.season == before.season)
    and after.questions.all_new_values(
      before.questions,
      question => question.season,
      season => season == before.season,
    )
    and after.forecasts.all_changes(before.forecasts, ((number, _), _, _) => {
      before.questions.get(number)?.season == before.season
    })
    and after.season_names.all_changes(
      before.season_names,
      (season, _, _) => season == before.season,
    )
}

pub fn finished_in_order(before: State, after: State, tx: Tx) -> Bool {
  after.season == before.season
    or (after.season - 1 == before.season
      and is_neutral_lead(before, after, tx, before.season)
      and before.first_unsettled(before.season) is none
      and after.first_unsettled(before.season) is none
      and after.running_series(before.season).is_empty())
}

pub fn finishes_are_signed(before: State, after: State, tx: Tx) -> Bool {
  is_finishing = after.season != before.season
  (not is_finishing or after.finishes.get(before.season) == signed_by(tx))
    and after.finishes.all_changes(before.finishes, (season, _, _) => {
      is_finishing and season == before.season
    })
}
