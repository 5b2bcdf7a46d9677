// Where a forecaster answers every open question in one press.
import calls { CallError }
import icons { Icon }
import widgets/toasts
import ../../src/account
import ../../src/forecasts
import ../../src/questions { Board, Card }
import ./answer_rows { Row }
import ./layout { Field, Shell }
import ./typed_for
import ./wording

view AnswerScreen() at "/answer" in Shell {
  live board = await Server.questions.board()
  live is_lead = await Server.account.is_lead()

  <title>"Answer ahead"</title>
  <header>
    <hgroup>
      <h1>"Answer ahead"</h1>
      <p>"Each range is hidden until its own deadline. A blank or unchanged row is left alone."</p>
    </hgroup>
  </header>
  if @is_lead {
    <p class="alert">"Leads run the contest, and don't enter it."</p>
  } else {
    <AnswerRows open={open_in(@board)}/>
  }
}

fn open_in(board: Board) -> List<Card> { board.under_way.filter(card => card.stage is :open) }

view AnswerRows(open: List<Card>) {
  var rows = answer_rows.follow([], open)
  var was_refused = false
  live changed = @rows.count(row => row.is_changed())

  task follow_questions {
    restart on open

    @rows = answer_rows.follow(@rows, open)
  }

  action take_in(refusal: CallError, latest: List<Card>) {
    restart if running

    await typed_for.end_of_press()
    @was_refused = true
    @rows = answer_rows.after_refusal(answer_rows.follow(@rows, latest), refusal)
  }

  action clear_refusal() {
    restart if running

    await typed_for.end_of_press()
    @was_refused = false
  }

  fn save() {
    clear_refusal()

    // A row that isn't sent can't be refused, so make sure that it still has the saved range.
    if @rows.any(row => row.is_touched and not row.is_changed()) {
      latest = open_in(await Server.questions.board())
      @rows = answer_rows.follow(@rows, latest)
    }

    count = copy @changed
    (await Server.forecasts.enter_several(answer_rows.changes(@rows))) catch refusal {
      if refusal.kind is :invalid {
        // The screen may not have heard yet of the change that it was refused for.
        take_in(refusal, open_in(await Server.questions.board()))
      }

      fail refusal
    }

    @rows = answer_rows.follow([], open)
    toasts.show("Sealed {count.with_noun("range", "ranges")}.", kind: :success)
  }

  if @rows.is_empty() {
    <div class="card empty"><Icon name={icons.cloud_sun}/><p>"No question is open."</p></div>
  } else {
    <form class="answer-rows" key={1} on.submit={await save()}>
      for i, listed in @rows key listed.number { <AnswerRow row={edit @rows[i]}/> }
      <footer>
        <span role="status">
          if @was_refused { <strong class="danger">"Nothing was saved. "</strong> }
          "{@changed} changed"
        </span>
        <button class="primary" disabled={@changed == 0}>"Save my ranges"</button>
      </footer>
    </form>
  }
}

view AnswerRow(edit row: Row) {
  live terms = @row.card.terms
  live _memory = typed_for.memory(
    "row {@row.number}",
    @row.typed,
    @row.saved(),
    @row.terms,
    on.put_back: @row.terms = value,
  )

  // A phone's keypad for decimals may have no minus sign.
  live keypad = if @terms.lowest >= 0 { "decimal" } else { "text" }

  // The page doesn't put typing back after a reload if a field's own handler changes a record.
  task notice_typing {
    restart on @row.typed

    @row.notice_typing()
  }

  <fieldset
    class="answer-row"
    class.changed={@row.is_changed()}
    name={@row.field()}
    aria-label={wording.card_title(@row.card)}
  >
    <div>
      <h2>{wording.card_title(@row.card)}</h2>
      <small class="muted">
        "Question {@row.number} · Closes {wording.deadline(@row.card.deadline)}"
      </small>
      <small class="muted">
        "Limits {wording.limits(@terms)} · Width + {@terms.multiple} × miss"
      </small>
      if not @terms.detail.is_blank() { <small class="muted remark">{@terms.detail}</small> }
      if @row.saved() is some(range) {
        <span class="badge success">"Sealed: {wording.range(range, @terms.unit)}"</span>
      }
      if @row.status is :closed { <span class="badge warning">"No longer open"</span> }
      if @row.status is :left_out {
        <span class="badge warning">"No longer open, so it's left out from now on"</span>
      }
    </div>
    <div class="field-row">
      <Field
        label="Low ({@terms.unit})"
        aria-label="Low ({@terms.unit}), question {@row.number}"
        value={edit @row.typed.low}
        inputmode={@keypad}
        autocomplete="off"
        readonly={@row.status is :left_out}
      />
      <Field
        label="High ({@terms.unit})"
        aria-label="High ({@terms.unit}), question {@row.number}"
        value={edit @row.typed.high}
        inputmode={@keypad}
        autocomplete="off"
        readonly={@row.status is :left_out}
      />
    </div>
  </fieldset>
}
