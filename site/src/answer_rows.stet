// The rows for answering ahead. A form's own draft would drop a row when its question closes, and
// stop a press because another had opened, so these follow the questions by their own rules.
import calls { CallError }
import editing { Draft }
import ../../share/figures { Range, written }
import ../../share/terms { Terms }
import ../../src/forecasts { RangeChange }
import ../../src/questions { Card }
import ./figure_fields { enter_range, is_unsaved }

// A row that has closed stops one press, and is left out once that has said why.
pub type Status = open | closed | left_out

// `terms` and `was` are the terms and the saved range that they typed over.
pub data Row {
  key number: Int,
  card: Card,
  terms: Terms,
  was: Range?,
  typed: Draft<Range>,
  is_touched: Bool = false,
  status: Status = :open,
}

pub fn Row.saved(self) -> Range? { @card.your_range }

// The name by which a refusal points to it.
pub fn Row.field(self) -> HtmlName { "question_{@number}" }

// Whether a press would try to save it.
pub fn Row.is_changed(self) -> Bool {
  @status is not :left_out and is_unsaved(@typed, @saved())
}

// Call this whenever its fields change. A row that has been typed in stays touched, even if it
// shows its first figures again, unless it began blank and there's still nothing to save or keep.
pub fn Row.notice_typing(edit self) {
  if @was is some(range) {
    if (@typed.low.text(), @typed.high.text()) != (written(range.low), written(range.high)) {
      @is_touched = true
    }
  } else {
    @is_touched = @saved() is not none or @is_changed()
  }
}

fn fresh(card: Card) -> Row {
  was = card.your_range
  var typed = Draft<Range>.blank()
  if was is some(range) { enter_range(edit typed, range) }
  Row { number: card.number, card, terms: card.terms, was, typed }
}

// Brings the rows up to date with the open questions, and keeps all that was typed.
pub fn follow(rows: [Row], open: [Card]) -> List<Row> {
  var next = open.map(card => {
    row = rows.first_where(it => it.number == card.number) else return fresh(card)
    if not row.is_touched { return fresh(card) }
    var kept = Row { ..row, card, status: :open }

    // A press whose reply never came may have saved it.
    if kept.typed.value() is some(range) and kept.saved() == range { kept.was = range }
    kept
  })

  for row in rows {
    if open.any(card => card.number == row.number) { continue }
    if row.is_changed() { next.push(Row { ..row, status: :closed }) }
    if row.status is :left_out { next.push(row) }
  }

  next.sorted_by(row => (row.card.deadline, row.number))
}

// What a press sends. It fails if any changed row isn't a range.
pub fn changes(rows: [Row]) -> List<RangeChange> {
  var found = List<RangeChange>(), problems = List<CallError>()
  for row in rows {
    if not row.is_changed() { continue }
    if row.typed.value() is some(range) {
      found.push(RangeChange { number: row.number, terms: row.terms, was: row.was, range })
    } else {
      problems.push(calls.invalid(row.mistake(), field: row.field()))
    }
  }

  if not problems.is_empty() { fail calls.invalid_fields(problems) }
  found
}

fn Row.mistake(self) -> Str {
  (low, high) = (@typed.low, @typed.high)
  if @status is :closed { return "This question is no longer open." }
  if low.text().is_blank() or high.text().is_blank() { return "Enter a low and a high figure." }
  if low.value() is none or high.value() is none {
    return "Enter figures within the limits, with up to two decimals."
  }

  "The low can't be above the high."
}

// Once a row has said why it was refused, the next press goes by its question as it now stands.
pub fn after_refusal(rows: [Row], refusal: CallError) -> List<Row> {
  fields = [refusal.field] + (refusal.others else []).map(problem => problem.field)
  rows.map(row => {
    if not fields.has(copy Str(row.field())) { return row }
    if row.status is :closed { return Row { ..row, status: :left_out } }
    if row.typed.value() is none { return row }  // The server hasn't seen it.
    Row { ..row, terms: row.card.terms, was: row.saved() }
  })
}
