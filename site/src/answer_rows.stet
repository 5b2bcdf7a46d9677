// The form for answering ahead, which has a row for each open question. A form's own draft would
// drop a row when its question closes, and stop a press because another had opened, so the rows
// follow the questions by their own rules.
//
// A press sends just the changed rows, and any one of them stops it if:
// - It isn't a range. `changes` refuses that, and the server refuses one that's outside the limits.
// - Its question's terms or its saved range no longer match `typed_over`, or the question has
//   closed. The server refuses that, and `after_refusal` then lets the next press through.
import calls { CallError }
import editing { Draft }
import icons { Icon }
import widgets/toasts
import ../../share/figures { Range }
import ../../share/terms { Terms }
import ../../src/forecasts { RangeChange }
import ../../src/home { Board }
import ../../src/questions { Card }
import ./figure_fields { enter_range, is_blank, is_unsaved }
import ./layout { Field }
import ./typed_for
import ./wording

// ## The rows

type Status =
  | following  // It shows the saved range, and follows other devices.
  | typed_in   // It keeps its figures, even if they're typed back to what they were.
  | closed     // Its question closed while it was changed.
  | left_out   // A press has been stopped to say so.

// A question's terms and the forecaster's saved range, at one moment.
data Snapshot { terms: Terms, range: Range? }

fn snapshot(card: Card) -> Snapshot { Snapshot { terms: card.terms, range: card.your_range } }

// `card` is kept up to date, while `typed_over` stays as things were when they began to type.
data Row {
  key number: Int,
  card: Card,
  typed: Draft<Range>,
  typed_over: Snapshot,
  status: Status = :following,
}

fn Row.new(card: Card) -> Row {
  Row { number: card.number, card, typed: saved_fields(card), typed_over: snapshot(card) }
}

fn saved_fields(card: Card) -> Draft<Range> {
  var fields = Draft<Range>.blank()
  if card.your_range is some(range) { enter_range(edit fields, range) }
  fields
}

// The name by which a refusal points to it.
fn Row.field(self) -> HtmlName { "question_{@number}" }

// Whether a press would try to save it.
fn Row.is_changed(self) -> Bool {
  @status is not :left_out and is_unsaved(@typed, @card.your_range)
}

// Call this whenever its fields change, which they also do as it follows another device.
fn Row.update_status(edit self) {
  if @status is :following and texts(@typed) != texts(saved_fields(@card)) { @status = :typed_in }

  // If it began blank, is blank again and has no saved range, there's nothing for it to keep.
  is_empty = @typed_over.range is none and is_blank(@typed) and @card.your_range is none
  if @status is :typed_in and is_empty { @status = :following }
}

fn texts(fields: Draft<Range>) -> (Str, Str) { (fields.low.text(), fields.high.text()) }

fn start_over(open: [Card]) -> List<Row> { by_deadline(open.map(card => Row(card))) }

// Brings the rows up to date with the open questions, and keeps all that was typed.
fn follow(rows: [Row], open: [Card]) -> List<Row> {
  var next = open.map(card => {
    row = rows.first_where(it => it.number == card.number) else return Row(card)
    if row.status is :following { return Row(card) }
    var kept = Row { ..row, card, status: :typed_in }

    // A press whose reply never came may have saved it.
    if kept.typed.value() is some(range) and card.your_range == range {
      kept.typed_over.range = range
    }

    kept
  })

  for row in rows {
    if open.any(card => card.number == row.number) { continue }
    if row.is_changed() { next.push(Row { ..row, status: :closed }) }
    if row.status is :left_out { next.push(row) }
  }

  by_deadline(next)
}

fn by_deadline(rows: [Row]) -> List<Row> { rows.sorted_by(row => (row.card.deadline, row.number)) }

// ## A press

// What a press sends. It fails if any changed row isn't a range.
fn changes(rows: [Row]) -> List<RangeChange> {
  var found = List<RangeChange>(), problems = List<CallError>()
  for row in rows {
    if not row.is_changed() { continue }
    if row.typed.value() is some(range) {
      Snapshot { terms, range: was } = row.typed_over
      found.push(RangeChange { number: row.number, terms, was, range })
    } else {
      problems.push(calls.invalid(row.mistake(), field: row.field()))
    }
  }

  if not problems.is_empty() { fail calls.invalid_fields(problems) }
  found
}

fn Row.mistake(self) -> Str {
  (low, high) = (@typed.low, @typed.high)
  if @status is :closed { return "This question is no longer open." }
  if low.text().is_blank() or high.text().is_blank() { return "Enter a low and a high figure." }
  if low.value() is none or high.value() is none {
    return "Enter figures within the limits, with up to two decimals."
  }

  "The low can't be above the high."
}

// Once a row has said why it was refused, the next press goes by its question as it now stands.
fn after_refusal(rows: [Row], refusal: CallError) -> List<Row> {
  fields = [refusal.field] + (refusal.others else []).map(problem => problem.field)
  rows.map(row => {
    if not fields.has(copy Str(row.field())) { return row }
    if row.status is :closed { return Row { ..row, status: :left_out } }
    if row.typed.value() is none { return row }  // The server hasn't seen it.
    Row { ..row, typed_over: snapshot(row.card) }
  })
}

// ## The form

pub fn open_in(board: Board) -> List<Card> { board.under_way.filter(card => card.stage is :open) }

pub view AnswerRows(open: List<Card>) {
  var rows = start_over(open)
  var was_refused = false
  live changed = @rows.count(row => row.is_changed())

  task follow_questions {
    restart on open

    @rows = follow(@rows, open)
  }

  action take_in(refusal: CallError, latest: List<Card>) {
    restart if running

    await typed_for.end_of_press()
    @was_refused = true
    @rows = after_refusal(follow(@rows, latest), refusal)
  }

  action clear_refusal() {
    restart if running

    await typed_for.end_of_press()
    @was_refused = false
  }

  fn save() {
    clear_refusal()

    // A row that isn't sent can't be refused, so make sure that it still has the saved range.
    if @rows.any(row => row.status is not :following and not row.is_changed()) {
      latest = open_in(await Server.home.board())
      @rows = follow(@rows, latest)
    }

    count = copy @changed
    (await Server.forecasts.enter_several(changes(@rows))) catch refusal {
      if refusal.kind is :invalid {
        // The screen may not have heard yet of the change that it was refused for.
        take_in(refusal, open_in(await Server.home.board()))
      }

      fail refusal
    }

    @rows = start_over(open)
    toasts.show("Sealed {count.with_noun("range", "ranges")}.", kind: :success)
  }

  if @rows.is_empty() {
    <div class="card empty"><Icon name={icons.cloud_sun}/><p>"No question is open."</p></div>
  } else {
    <form class="answer-rows" key={1} on.submit={await save()}>
      for i, listed in @rows key listed.number { <AnswerRow row={edit @rows[i]}/> }
      <footer>
        <span role="status">
          if @was_refused { <strong class="danger">"Nothing was saved. "</strong> }
          "{@changed} changed"
        </span>
        <button class="primary" disabled={@changed == 0}>"Save my ranges"</button>
      </footer>
    </form>
  }
}

view AnswerRow(edit row: Row) {
  live terms = @row.card.terms
  live _memory = typed_for.memory(
    "row {@row.number}",
    @row.typed,
    @row.card.your_range,
    @row.typed_over.terms,
    on.put_back: @row.typed_over.terms = value,
  )

  // A phone's keypad for decimals may have no minus sign.
  live keypad = if @terms.lowest >= 0 { "decimal" } else { "text" }

  // The page doesn't put typing back after a reload if a field's own handler changes a record.
  task follow_fields {
    restart on @row.typed

    @row.update_status()
  }

  <fieldset
    class="answer-row"
    class.changed={@row.is_changed()}
    name={@row.field()}
    aria-label={wording.title(@row.card)}
  >
    <div>
      <h2>{wording.title(@row.card)}</h2>
      <small class="muted">
        "Question {@row.number} · Closes {wording.deadline(@row.card.deadline)}"
      </small>
      <small class="muted">
        "Limits {wording.limits(@terms)} · Width + {@terms.multiple} × miss"
      </small>
      if not @terms.detail.is_blank() { <small class="muted remark">{@terms.detail}</small> }
      if @row.card.your_range is some(range) {
        <span class="badge success">"Sealed: {wording.range(range, @terms.unit)}"</span>
      }
      if @row.status is :closed { <span class="badge warning">"No longer open"</span> }
      if @row.status is :left_out {
        <span class="badge warning">"No longer open, so it's left out from now on"</span>
      }
    </div>
    <div class="field-row">
      <Field
        label="Low ({@terms.unit})"
        aria-label="Low ({@terms.unit}), question {@row.number}"
        value={edit @row.typed.low}
        inputmode={@keypad}
        autocomplete="off"
        readonly={@row.status is :left_out}
      />
      <Field
        label="High ({@terms.unit})"
        aria-label="High ({@terms.unit}), question {@row.number}"
        value={edit @row.typed.high}
        inputmode={@keypad}
        autocomplete="off"
        readonly={@row.status is :left_out}
      />
    </div>
  </fieldset>
}
