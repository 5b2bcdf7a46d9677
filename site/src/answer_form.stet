// Where a forecaster enters, changes or withdraws their range.
import calls
import editing { Draft }
import widgets/dialog
import widgets/toasts
import ../../share/figures { Range }
import ../../src/forecasts { Answer }
import ../../src/questions { Sheet }
import ./layout { Field }
import ./wording

pub fn your_answer(sheet: Sheet) -> Answer? {
  sheet.entries.first_where(entry => entry.player.is_you)?.answer
}

pub view AnswerForm(sheet: Sheet) {
  live saved = your_answer(sheet)
  live terms_seen = calls.deciding_on(sheet.terms)
  live unit = sheet.terms.unit
  var draft = Draft.of(@saved)

  <form
    class="card answer-form"
    edits={edit @draft}
    key={sheet.number}
    on.submit={
      await Server.forecasts.enter(sheet.number, @terms_seen.seen, form)
      toasts.show("Your range is sealed. You can change it until the deadline.", kind: :success)
    }
  >
    <div class="row">
      <h2>"Your range"</h2>
      if @saved is some(answer) {
        <span class="badge success end">"Sealed: {wording.range(answer.range, @unit)}"</span>
      }
    </div>
    <div class="field-row figures">
      <Field label="Low ({@unit})" value={edit @draft.range.low} autocomplete="off" required/>
      <Field label="High ({@unit})" value={edit @draft.range.high} autocomplete="off" required/>
    </div>
    <label>
      "Your reasoning"
      <textarea
        value={edit @draft.reasoning}
        placeholder="Optional. The others can read it after the deadline."
      ></textarea>
    </label>
    <footer>
      <button class="primary">
        if @saved is none { "Seal my range" } else { "Save changes" }
      </button>
      if @saved is some(answer) {
        <WithdrawButton number={sheet.number} range={answer.range}/>
      }
    </footer>
  </form>
}

view WithdrawButton(number: Int, range: Range) {
  live decision = calls.deciding_on(range)

  fn ask() -> Bool {
    await dialog.confirm(
      "Withdraw your range?",
      detail: "Unless you enter another, you'll pay the same as the worst answer.",
      accept: "Withdraw it",
      is_destructive: true,
    )
  }

  <button
    type="button"
    class="ghost"
    on.click={if await ask() { await Server.forecasts.withdraw(number, @decision.seen) }}
  >
    "Withdraw"
  </button>
}
