// What the server saves, and the rules that it follows. Rows are held in memory, and each change is
// synced to a log on disk before the reply is sent.
import time
import unicode
import server/members
import server/private_rows { Private }
import server/saved_state
import server/store
import ../share/figures { Figure, Range }
import ../share/schedule { Plan }
import ../share/terms { Remark, Terms }
import ./roles { Role }
import ./rules

// A form shows the message that follows each `where`.
pub type UserName = Text
  where not it.is_blank() and it.char_count() <= 100, "Enter a name of up to 100 characters."

// Two names are the same if they differ only in case, in spaces at the ends or in repeated spaces.
pub fn name_key(name: Str) -> Text { unicode.name_key(unicode.words(name).join(" ")) }

// This isn't unique, since a withdrawn invitation's name stays, and early releases let names match.
pub data NameIndexes { by_key: store.Index<Text> }

pub NameIndexes is store.Indexes<Text, UserName> {
  fn add_keys(edit self, _user_id: Text, name: UserName) { @by_key.add(name_key(name)) }
}

pub type SeasonName = Text
  where not it.is_blank() and it.char_count() <= 60, "Enter a name of up to 60 characters."

pub type Reason = Text
  where not it.is_blank() and it.char_count() <= 200, "Give a reason of up to 200 characters."

pub type Stage = open | closed | scored(Figure) | called_off(Reason)

// Which lead did something, and when.
pub data Signature { lead_id: Text, at: Moment }

// This and CallOff were saved before there was a Signature, so they have its two fields.
pub data Reading { value: Figure, lead_id: Text, at: Moment }

pub fn Reading.signature(self) -> Signature { Signature { lead_id: @lead_id, at: @at } }

// Who called a question off and when, and whether its ranges were on show by then.
pub data CallOff { lead_id: Text, at: Moment, was_on_show: Bool }

pub fn CallOff.signature(self) -> Signature { Signature { lead_id: @lead_id, at: @at } }

// Which day of which series a question is, and the date that it's about.
pub data SeriesDay { series: Int, day: Int, date: time.Date }

pub data Question {
  season: Int,
  terms: Terms,
  deadline: Moment,
  stage: Stage = :open,
  readings: List<Reading> = [],  // The first that was recorded, and then each correction.
  call_off: CallOff? = none,     // Early releases called questions off without saving this.
  series_day: SeriesDay? = none,
}

// Its stage may lag a moment behind the clock.
pub fn Question.is_open_at(self, now: Moment) -> Bool { @stage is :open and now < @deadline }

// Whether everyone may see its ranges.
pub fn Question.shows_ranges(self) -> Bool {
  match @stage {
    :open => false
    :closed | :scored(_) => true
    :called_off(_) => @call_off?.was_on_show == true
  }
}

pub fn Question.mark_called_off(edit self, reason: Reason, signed: Signature) {
  @call_off = CallOff { lead_id: signed.lead_id, at: signed.at, was_on_show: @shows_ranges() }
  @stage = :called_off(reason)
}

pub data QuestionIndexes { season: store.Index<Int>, closes: store.Due }

pub QuestionIndexes is store.Indexes<Int, Question> {
  fn add_keys(edit self, _number: Int, question: Question) {
    @season.add(question.season)
    if question.stage is :open { @closes.add(question.deadline) }
  }
}

pub data Forecast { range: Range, reasoning: Remark = "" }

pub type Outcome = posted(number: Int) | missed

pub data Series {
  season: Int,
  plan: Plan,
  started: Signature,
  stopped: Signature? = none,
  outcomes: List<Outcome> = [],  // What became of each of its days so far.
}

// How many days it has yet to post.
pub fn Series.days_left(self) -> Int {
  if @stopped is none { max(0, @plan.schedule.days - @outcomes.size) } else { 0 }
}

pub fn Series.next_opening(self) -> Moment? {
  if @days_left() > 0 { @plan.schedule.opening(@outcomes.size) } else { none }
}

pub data SeriesIndexes { season: store.Index<Int>, opens: store.Due }

pub SeriesIndexes is store.Indexes<Int, Series> {
  fn add_keys(edit self, _number: Int, series: Series) {
    @season.add(series.season)
    @opens.add(series.next_opening())
  }
}

pub type State {
  // By user id. Show these to others, and not email addresses.
  pub names: store.Table<Text, UserName, store.InMemory, NameIndexes> = store.Table(),

  // By number, counting from 1.
  pub questions: store.Table<Int, Question, store.InMemory, QuestionIndexes> = store.Table(),
  pub season: Int = 1,                                             // the current one
  pub season_names: store.Table<Int, SeasonName> = store.Table(),  // of those that are finished
  pub players: store.Table<(Int, Text), ()> = store.Table(),       // by season and user id

  // By season. Early releases finished seasons without saving this.
  pub finishes: store.Table<Int, Signature> = store.Table(),

  // By number, counting from 1.
  pub series: store.Table<Int, Series, store.InMemory, SeriesIndexes> = store.Table(),

  // By question number and user id.
  pub forecasts: store.Table<(Int, Text), Private<Forecast>> = store.Table(),
}

pub State is store.Tables

pub fn State.is_answered(self, number: Int) -> Bool { @forecasts.count_under(number) > 0 }

// The number of the season's first question that's neither scored nor called off.
pub fn State.first_unsettled(self, season: Int) -> Int? {
  // A rule and the code both call this, so only this claim would notice a question that it missed.
  claim if result is none {
    every number: Int {
      if @questions.row(number) is some(asked) and asked.season == season {
        asked.stage is :scored(_) | :called_off(_)
      }
    }
  }

  claim if result is some(number) {
    @questions.row(number) is some(asked)
      and asked.season == season
      and asked.stage is :open | :closed
  }

  questions = @questions.all_with_key(it => it.season, season).to_list()
  questions.first_where(((_, question)) => question.stage is :open | :closed)?.0
}

// The season's series that have days left to post, oldest first.
pub fn State.running_series(self, season: Int) -> List<Series> {
  // As above, a rule shares this with the code.
  claim result.is_empty() == every number: Int {
    if @series.row(number) is some(series) and series.season == season {
      series.stopped is not none or series.outcomes.size >= series.plan.schedule.days
    }
  }

  in_season = @series.all_with_key(it => it.season, season).to_list()
  in_season.filter(((_, series)) => series.days_left() > 0).map(((_, series)) => series)
}

// Whether they have a range on any question of the current season.
pub fn State.has_played(self, user_id: Str) -> Bool {
  // As above, a rule shares this with the code.
  claim every asked: Int {
    if @questions.row(asked)?.season == @season
        and @forecasts.row((asked, Text(user_id))) is not none {
      result
    }
  }

  claim if result {
    any asked: Int {
      @questions.row(asked)?.season == @season
        and @forecasts.row((asked, Text(user_id))) is not none
    }
  }

  numbers = @questions.all_with_key(it => it.season, @season).keys()
  numbers.any(number => @forecasts.has((number, Text(user_id))))
}

// Whether every range is saved under its owner's id, and they play in its question's season. A
// range that wasn't would never be charged, or count as the worst.
pub spec fn State.counts_every_range(self) -> Bool {
  every number: Int, user_id: Text {
    if @forecasts.row((number, user_id)) is some(stored) {
      stored.owner == user_id
        and @questions.row(number) is some(asked)
        and @players.row((asked.season, user_id)) is not none
    }
  }
}

// So a lead who isn't playing never decides a question that they answered.
pub proof fn only_players_have_ranges(db: State, number: Int, user_id: Text) {
  require db.counts_every_range() and db.forecasts.row((number, user_id)) is not none
  claim db.questions.row(number) is some(asked)
    and db.players.row((asked.season, user_id)) is not none
}

pub proof fn new_state_counts_every_range() { claim State {}.counts_every_range() }

// Whether each question from a series is the one that the series has for that day.
pub spec fn State.lists_every_day(self) -> Bool {
  every number: Int {
    if @questions.row(number)?.series_day is some(posted) {
      @series.row(posted.series) is some(series)
        and series.outcomes.get(posted.day) == :posted(number)
    }
  }
}

// So nobody is asked, or charged, twice for one day of a series.
pub proof fn no_day_is_asked_twice(db: State, number: Int, other: Int) {
  require db.lists_every_day()
  claim if db.questions.row(number)?.series_day is some(first)
      and db.questions.row(other)?.series_day is some(second)
      and (first.series, first.day) == (second.series, second.day) {
    number == other
  }
}

pub proof fn new_state_lists_every_day() { claim State {}.lists_every_day() }

pub const database = saved_state.Database<State>.new()

// Users sign in with an email address that they've shown is theirs. Their session is in a cookie.
pub const store_options: saved_state.Options = saved_state.Options {
  members: members.Options {
    token_transport: :cookie,
    names: :confirmed_emails,
    // So that an admin who leaves can be removed by another. Any admin can then demote or disable
    // the rest.
    top_role: Role.admin.rank(),
  },
}

pub State is saved_state.Stored {
  keeps_members = true
  keeps_jobs = true
  staff_role = Role.lead.rank()  // The lowest rank for an export that takes `Staff`.

  // This runs after every change, whichever mutation, job or sign-up made it. If a rule is broken,
  // nothing is saved. `stet prove` shows that no change breaks one that has a `proved require`.
  fn rules(before: State, after: State, edit tx: saved_state.Tx) {
    // A new table won't compile until it's listed here, as a reminder to give it a rule.
    State {
      names: _,
      questions: _,
      season: _,
      season_names: _,
      players: _,
      finishes: _,
      series: _,
      forecasts: _,
    } = after

    names = rules.names_are_guarded(before, after, tx)
    kept_names = tx.keeps_rule("only a lead can set someone else's name", names)
    proved require kept_names

    distinct = rules.new_names_are_free(before, after, tx)
    kept_distinct = tx.keeps_rule("nobody is given a name that another account has", distinct)
    proved require kept_distinct

    roster = rules.roster_is_guarded(before, after, tx)
    kept_roster = tx.keeps_rule("only the current roster changes, by a lead or by joining", roster)
    proved require kept_roster

    room = rules.roster_has_room(before, after, tx)
    kept_room = tx.keeps_rule("only a lead adds a player to a full season", room)
    proved require kept_room

    posting = rules.posted_in_time(before, after, tx)
    kept_posting = tx.keeps_rule("only a lead or a series posts, and never too late", posting)
    proved require kept_posting

    series = rules.series_are_guarded(before, after, tx)
    kept_series =
      tx.keeps_rule("only a lead starts or stops a series, and nobody edits one", series)
    proved require kept_series

    days = rules.days_are_as_planned(before, after, tx)
    kept_days = tx.keeps_rule("a series posts each day at most once, as it was planned", days)
    proved require kept_days

    outcomes = rules.outcomes_are_true(before, after, tx)
    kept_outcomes = tx.keeps_rule("a series passes a day only if it's posted or too late", outcomes)
    proved require kept_outcomes
    if not tx.skips_proof {
      proved require if before.lists_every_day() { after.lists_every_day() }
    }

    terms = rules.terms_hold(before, after, tx)
    kept_terms = tx.keeps_rule("once it's answered, a question can only be postponed", terms)
    proved require kept_terms

    stages = rules.stages_are_in_order(before, after, tx)
    kept_stages = tx.keeps_rule("a question never closes early, reopens or disappears", stages)
    proved require kept_stages

    judges = rules.judges_are_neutral(before, after, tx)
    kept_judges = tx.keeps_rule("only a lead who isn't playing decides a question", judges)
    proved require kept_judges

    readings = rules.readings_are_logged(before, after, tx)
    kept_readings = tx.keeps_rule("every reading stays on show, with who recorded it", readings)
    proved require kept_readings

    call_offs = rules.call_offs_are_signed(before, after, tx)
    kept_call_offs = tx.keeps_rule("a call-off is saved with who made it, and when", call_offs)
    proved require kept_call_offs

    shown = rules.ranges_stay_as_shown(before, after)
    kept_shown = tx.keeps_rule("only closing shows a range, and nothing hides it again", shown)
    proved require kept_shown

    owners = rules.forecasts_are_own(before, after, tx)
    kept_owners = tx.keeps_rule("only a forecaster has ranges, and only they change them", owners)
    proved require kept_owners

    in_time = rules.forecasts_are_in_time(before, after, tx)
    kept_in_time = tx.keeps_rule("from the deadline on, no range changes", in_time)
    proved require kept_in_time

    past = rules.past_is_fixed(before, after)
    kept_past = tx.keeps_rule("a finished season never changes", past)
    proved require kept_past

    finishing = rules.finished_in_order(before, after, tx)
    kept_finishing =
      tx.keeps_rule("only a lead who isn't playing finishes a settled season", finishing)
    proved require kept_finishing

    finishes = rules.finishes_are_signed(before, after, tx)
    kept_finishes = tx.keeps_rule("a season is saved with who finished it, and when", finishes)
    proved require kept_finishes

    limits = rules.forecasts_are_within_limits(before, after)
    kept_limits = tx.keeps_rule("a range is within its question's limits", limits)
    proved require kept_limits

    players = rules.players_stay(before, after)
    kept_players =
      tx.keeps_rule("someone who has a range in a season is one of its players", players)
    proved require kept_players
  }

  // This runs after every change too, and at a start, on rows that another release has saved.
  fn invariants(before: State, after: State, edit checks: saved_state.Checks) {
    counted = rules.forecasts_are_counted(before, after)
    kept_counted = checks.keeps_rule("every range belongs to one of its season's players", counted)
    proved require kept_counted
    proved require if before.counts_every_range() and checks.have_passed() {
      after.counts_every_range()
    }
  }
}
