// A question's own form, where a forecaster enters, changes or withdraws their range.
//
// Apart from a mistake in the figures or a passed deadline, two things stop a press:
// - The lead has edited the question, so `typed_over` no longer matches it. That stops one press.
// - Another device has changed the answer. Stet's draft notices that, and asks which to keep.
import calls { Seen }
import editing { Draft }
import widgets/dialog
import widgets/toasts
import ../../share/scoring
import ../../src/forecasts { Answer }
import ../../src/questions { Sheet }
import ./figure_fields { enter_range, is_unsaved }
import ./layout { Field }
import ./range_picker { RangePicker }
import ./sheets
import ./typed_for
import ./wording

pub view AnswerForm(sheet: Sheet) {
  live card = sheet.card
  live saved = sheets.your_entry(sheet)?.answer
  live unit = @card.terms.unit
  var draft = Draft.of(@saved).preset((edit start) => if @saved is some(answer) {
    enter_range(edit start.range, answer.range)
  })

  // The terms that the figures are for, which a press sends with them.
  var typed_over = @card.terms
  live _memory = typed_for.memory(
    "question {@card.number}",
    @draft.range,
    @saved?.range,
    @typed_over,
    on.put_back: @typed_over = value,
  )

  // Once they've been told of an edit, the next press goes by the question as it now stands.
  action take_in_edit() {
    restart if running

    await typed_for.end_of_press()
    @typed_over = @card.terms
  }

  fn keep_unsaved(typed: Draft<Answer?>, withdrawn: Answer) {
    if is_unsaved(typed.range, withdrawn.range) { @draft.range = typed.range }
    if typed.reasoning.text() != withdrawn.reasoning { @draft.reasoning = typed.reasoning }
  }

  <form
    class="card"
    edits={edit @draft}
    key={@card.number}
    on.submit={
      // allow(unchecked-edit): no refresh changes these terms, so the server's check covers all.
      await Server.forecasts.enter(@card.number, Seen.of(@typed_over), form) catch refusal {
        if refusal.code == "changed_elsewhere" { take_in_edit() }
        fail refusal
      }

      form.reset()
      toasts.show("Your range is sealed. You can change it until the deadline.", kind: :success)
    }
  >
    <div class="row">
      <h2>"Your range"</h2>
      if @saved is some(answer) {
        <span class="badge success end">"Sealed: {wording.range(answer.range, @unit)}"</span>
      }
    </div>
    <div class="field-row figures">
      <Field label="Low ({@unit})" value={edit @draft.range.low} autocomplete="off" required/>
      <Field label="High ({@unit})" value={edit @draft.range.high} autocomplete="off" required/>
    </div>
    <RangePicker terms={@card.terms} range={edit @draft.range}/>
    <small class="muted advice">
      "At {@card.terms.multiple} × miss, you do best with a range that you're "
      "{scoring.best_hit_rate(@card.terms.multiple).to_fixed(0)}% sure of."
    </small>
    <label>
      "Your reasoning"
      <textarea
        value={edit @draft.reasoning}
        placeholder="Optional. The others can read it after the deadline."
      ></textarea>
    </label>
    <footer>
      <button class="primary">
        if @saved is none { "Seal my range" } else { "Save changes" }
      </button>
      if @saved is some(answer) {
        // The handler keeps these two as they were at the click, before the form started over.
        typed = @draft
        <WithdrawButton
          number={@card.number}
          answer={answer}
          on.withdraw={keep_unsaved(typed, answer)}
        />
      }
    </footer>
  </form>
}

// `on.withdraw` is called once the form has been cleared.
view WithdrawButton(number: Int, answer: Answer, on.withdraw) {
  live decision = calls.deciding_on(answer)

  fn ask() -> Bool {
    await dialog.confirm(
      "Withdraw your range?",
      detail: "Unless you enter another, you'll pay the same as the worst answer.",
      accept: "Withdraw it",
      is_destructive: true,
    )
  }

  <button
    type="button"
    class="ghost"
    on.click={
      if await ask() {
        await Server.forecasts.withdraw(number, @decision.seen)

        // The form starts over, or it would take this for someone else's change.
        form.reset()
        await next_draw()
        await on.withdraw()
      }
    }
  >
    "Withdraw"
  </button>
}
