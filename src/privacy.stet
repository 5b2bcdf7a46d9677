// Proves that no reply depends on a range that its caller may not see. Each function makes one call
// twice, on data that differs in such ranges, and claims that the replies or refusals are
// identical. Nothing calls this code, and main.stet imports it so that it's proved.
import calls { Edit, Seen }
import server/backend { Now, Staff, Tx, User }
import ../share/figures { Figure }
import ../share/schedule { Plan }
import ../share/terms { Terms }
import ./forecasts { Answer, RangeChange }
import ./home
import ./players { players_in }
import ./posting { Posting }
import ./questions
import ./readings { Asked }
import ./records
import ./results
import ./rounds
import ./seasons { Scores }
import ./series { Remaining }
import ./series_list
import ./standings
import ./state { Reason, SeasonName, Stage, State }

// A refusal can give a secret away too.
type Outcome<T, E> = replied(T) | refused(E)

fn outcome<T, E>(call: fn() -> T fails E) -> Outcome<T, E> {
  :replied(call() catch failure { return :refused(failure) })
}

// Whether everyone is meant to see the question's ranges. This doesn't call `shows_ranges` or
// access.stet, or a mistake there would change the rule along with the code.
pub spec fn is_on_show(db: State, number: Int) -> Bool {
  question = db.questions.row(number) else return false
  question.stage is :closed | :scored(_)
    or (question.stage is :called_off(_) and question.call_off is some(made) and made.was_on_show)
}

// Whether the two differ only in the figures and the reasoning of ranges that are hidden from the
// viewer.
pub spec fn differ_only_in_secrets(db: State, other: State, viewer_id: Text) -> Bool {
  identical(other, State { ..db, forecasts: other.forecasts })
    and every number: Int, owner_id: Text {
      if owner_id == viewer_id or is_on_show(db, number) {
        identical(db.forecasts.row((number, owner_id)), other.forecasts.row((number, owner_id)))
      } else {
        db.forecasts.row((number, owner_id))?.owner
          == other.forecasts.row((number, owner_id))?.owner
      }
    }
}

// ## Queries

pub fn question_keeps_secrets(user: User, db: State, other: State, number: Int) -> ProofOnly<Bool>
    fails nothing {
  proved require differ_only_in_secrets(db, other, user.id)
  claim result

  proof if db.questions.row(number) is some(question) {
    questions.same_sheet(db, other, user, number, question, players_in(db, user, question.season))
  }

  first = outcome(() => questions.one(user, db, number))
  second = outcome(() => questions.one(user, other, number))
  proof_only(identical(first, second))
}

pub fn board_keeps_secrets(user: User, db: State, other: State) -> ProofOnly<Bool> fails nothing {
  proved require differ_only_in_secrets(db, other, user.id)
  claim result

  proof home.same_cards(db, other, user, db.season)
  proof home.same_latest_result(db, other, user, db.season)
  first = outcome(() => home.board(user, db))
  second = outcome(() => home.board(user, other))
  proof_only(identical(first, second))
}

pub fn results_keeps_secrets(user: User, db: State, other: State, season: Int?) -> ProofOnly<Bool>
    fails nothing {
  proved require differ_only_in_secrets(db, other, user.id)
  claim result

  proof rounds.same_rounds(db, other, user, season else db.season)
  first = outcome(() => results.list(user, db, season))
  second = outcome(() => results.list(user, other, season))
  proof_only(identical(first, second))
}

pub fn standings_keeps_secrets(user: User, db: State, other: State, season: Int?) -> ProofOnly<Bool>
    fails nothing {
  proved require differ_only_in_secrets(db, other, user.id)
  claim result

  proof rounds.same_rounds(db, other, user, season else db.season)
  first = outcome(() => standings.table(user, db, season))
  second = outcome(() => standings.table(user, other, season))
  proof_only(identical(first, second))
}

pub fn record_keeps_secrets(
  user: User,
  db: State,
  other: State,
  player_id: Text,
  season: Int?,
) -> ProofOnly<Bool> fails nothing {
  proved require differ_only_in_secrets(db, other, user.id)
  claim result

  proof rounds.same_rounds(db, other, user, season else db.season)
  first = outcome(() => records.of_player(user, db, player_id, season))
  second = outcome(() => records.of_player(user, other, player_id, season))
  proof_only(identical(first, second))
}

pub fn seasons_keeps_secrets(user: User, db: State, other: State) -> ProofOnly<Bool> fails nothing {
  proved require differ_only_in_secrets(db, other, user.id)
  claim result

  first = outcome(() => seasons.list(user, db))
  second = outcome(() => seasons.list(user, other))
  proof_only(identical(first, second))
}

pub fn series_keeps_secrets(
  user: User,
  db: State,
  other: State,
  now: Now,
  season: Int?,
) -> ProofOnly<Bool> fails nothing {
  proved require differ_only_in_secrets(db, other, user.id)
  claim result

  first = outcome(() => series_list.all(user, db, now, season))
  second = outcome(() => series_list.all(user, other, now, season))
  proof_only(identical(first, second))
}

pub fn recent_keeps_secrets(lead: Staff, db: State, other: State) -> ProofOnly<Bool> fails nothing {
  proved require differ_only_in_secrets(db, other, lead.id)
  claim result

  first = outcome(() => posting.recent_terms(lead, db))
  second = outcome(() => posting.recent_terms(lead, other))
  proof_only(identical(first, second))
}

pub fn revisable_keeps_secrets(
  lead: Staff,
  db: State,
  other: State,
  now: Now,
  number: Int,
) -> ProofOnly<Bool> fails nothing {
  proved require differ_only_in_secrets(db, other, lead.id)
  claim result

  first = outcome(() => posting.to_revise(lead, db, now, number))
  second = outcome(() => posting.to_revise(lead, other, now, number))
  proof_only(identical(first, second))
}

// ## Mutations
// These also claim that what's saved still differs only in secrets, so no later reply can tell.

pub fn recording_keeps_secrets(
  lead: Staff,
  edit db: State,
  edit other: State,
  edit tx: Tx,
  number: Int,
  seen: Seen<Stage>,
  reading: Figure,
) -> ProofOnly<Bool> fails nothing {
  proved require differ_only_in_secrets(db, other, lead.id)
  claim result

  first = outcome(() => readings.record(lead, edit db, edit tx, number, seen, reading))
  second = outcome(() => readings.record(lead, edit other, edit tx, number, seen, reading))
  proof_only(identical(first, second) and differ_only_in_secrets(db, other, lead.id))
}

pub fn calling_off_keeps_secrets(
  lead: Staff,
  edit db: State,
  edit other: State,
  edit tx: Tx,
  number: Int,
  seen: Seen<Asked>,
  reason: Reason,
) -> ProofOnly<Bool> fails nothing {
  proved require differ_only_in_secrets(db, other, lead.id)
  claim result

  first = outcome(() => readings.call_off(lead, edit db, edit tx, number, seen, reason))
  second = outcome(() => readings.call_off(lead, edit other, edit tx, number, seen, reason))
  proof_only(identical(first, second) and differ_only_in_secrets(db, other, lead.id))
}

pub fn revising_keeps_secrets(
  lead: Staff,
  edit db: State,
  edit other: State,
  edit tx: Tx,
  number: Int,
  change: Edit<Posting>,
) -> ProofOnly<Bool> fails nothing {
  proved require differ_only_in_secrets(db, other, lead.id)
  claim result

  first = outcome(() => posting.revise(lead, edit db, edit tx, number, change))
  second = outcome(() => posting.revise(lead, edit other, edit tx, number, change))
  proof_only(identical(first, second) and differ_only_in_secrets(db, other, lead.id))
}

pub fn entering_keeps_secrets(
  user: User,
  edit db: State,
  edit other: State,
  edit tx: Tx,
  number: Int,
  terms: Seen<Terms>,
  change: Edit<Answer?>,
) -> ProofOnly<Bool> fails nothing {
  proved require differ_only_in_secrets(db, other, user.id)
  claim result

  first = outcome(() => forecasts.enter(user, edit db, edit tx, number, terms, change))
  second = outcome(() => forecasts.enter(user, edit other, edit tx, number, terms, change))
  proof_only(identical(first, second) and differ_only_in_secrets(db, other, user.id))
}

pub fn withdrawing_keeps_secrets(
  user: User,
  edit db: State,
  edit other: State,
  edit tx: Tx,
  number: Int,
  seen: Seen<Answer>,
) -> ProofOnly<Bool> fails nothing {
  proved require differ_only_in_secrets(db, other, user.id)
  claim result

  first = outcome(() => forecasts.withdraw(user, edit db, edit tx, number, seen))
  second = outcome(() => forecasts.withdraw(user, edit other, edit tx, number, seen))
  proof_only(identical(first, second) and differ_only_in_secrets(db, other, user.id))
}

pub fn posting_keeps_secrets(
  lead: Staff,
  edit db: State,
  edit other: State,
  edit tx: Tx,
  posted: Posting,
) -> ProofOnly<Bool> fails nothing {
  proved require differ_only_in_secrets(db, other, lead.id)
  claim result

  first = outcome(() => posting.post(lead, edit db, edit tx, posted))
  second = outcome(() => posting.post(lead, edit other, edit tx, posted))
  proof_only(identical(first, second) and differ_only_in_secrets(db, other, lead.id))
}

pub fn finishing_keeps_secrets(
  lead: Staff,
  edit db: State,
  edit other: State,
  edit tx: Tx,
  seen: Seen<Scores>,
  name: SeasonName,
) -> ProofOnly<Bool> fails nothing {
  proved require differ_only_in_secrets(db, other, lead.id)
  claim result

  first = outcome(() => seasons.finish(lead, edit db, edit tx, seen, name))
  second = outcome(() => seasons.finish(lead, edit other, edit tx, seen, name))
  proof_only(identical(first, second) and differ_only_in_secrets(db, other, lead.id))
}

pub fn entering_several_keeps_secrets(
  user: User,
  edit db: State,
  edit other: State,
  edit tx: Tx,
  changes: List<RangeChange>,
) -> ProofOnly<Bool> fails nothing {
  proved require differ_only_in_secrets(db, other, user.id)
  claim result

  proof forecasts.same_checks(db, other, user, tx, changes)
  first = outcome(() => forecasts.enter_several(user, edit db, edit tx, changes))
  second = outcome(() => forecasts.enter_several(user, edit other, edit tx, changes))
  proof_only(identical(first, second) and differ_only_in_secrets(db, other, user.id))
}

pub fn starting_keeps_secrets(
  lead: Staff,
  edit db: State,
  edit other: State,
  edit tx: Tx,
  plan: Plan,
) -> ProofOnly<Bool> fails nothing {
  proved require differ_only_in_secrets(db, other, lead.id)
  claim result

  first = outcome(() => series.start(lead, edit db, edit tx, plan))
  second = outcome(() => series.start(lead, edit other, edit tx, plan))
  proof_only(identical(first, second) and differ_only_in_secrets(db, other, lead.id))
}

pub fn stopping_keeps_secrets(
  lead: Staff,
  edit db: State,
  edit other: State,
  edit tx: Tx,
  number: Int,
) -> ProofOnly<Bool> fails nothing {
  proved require differ_only_in_secrets(db, other, lead.id)
  claim result

  first = outcome(() => series.stop(lead, edit db, edit tx, number))
  second = outcome(() => series.stop(lead, edit other, edit tx, number))
  proof_only(identical(first, second) and differ_only_in_secrets(db, other, lead.id))
}

pub fn stopping_and_calling_off_keeps_secrets(
  lead: Staff,
  edit db: State,
  edit other: State,
  edit tx: Tx,
  number: Int,
  seen: Seen<Remaining>,
  reason: Reason,
) -> ProofOnly<Bool> fails nothing {
  proved require differ_only_in_secrets(db, other, lead.id)
  claim result

  first = outcome(() => series.stop_and_call_off(lead, edit db, edit tx, number, seen, reason))
  second = outcome(() => series.stop_and_call_off(lead, edit other, edit tx, number, seen, reason))
  proof_only(identical(first, second) and differ_only_in_secrets(db, other, lead.id))
}
