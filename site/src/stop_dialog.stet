// The confirmation for stopping a series, in which a lead can also call off its open questions.
import calls { Seen }
import locale
import widgets/dialog
import ../../src/series { Remaining }
import ../../src/series_list { OpenQuestion, Summary }
import ./layout { Field }
import ./stand_aside { StandAside }

const list_has_changed = "One of its questions has opened, closed or been called off, so nothing was done. Check the list, and press again."

pub view StopDialog(summary: Summary, must_stand_aside: Bool, on.close) {
  live remaining = Remaining { open: summary.open, days_left: summary.days_left }

  // The list is only shown here, so a change from before this opened needn't stop a press.
  live decision = calls.deciding_on(@remaining)
  live heading = "Stop “{summary.plan.terms.title}”?"
  var is_ticked = false

  <dialog.AlertDialog class="stop-series" aria-label={@heading} on.close={on.close()}>
    <form
      on.submit={
        if @is_ticked {
          // allow(unchecked-edit): with no days left it's always refused, and the server says why.
          seen = if summary.days_left > 0 { @decision.seen } else { Seen.of(@remaining) }
          await Server.series.stop_and_call_off(summary.number, seen, form) catch refusal {
            if refusal.code == "changed_elsewhere" { fail calls.invalid(list_has_changed) }
            fail refusal
          }
        } else {
          await Server.series.stop(summary.number)
        }

        await on.close()
      }
    >
      <h2>{@heading}</h2>
      <p>
        "It will post no more questions, and can't be started again. "
        if @is_ticked {
          "Nobody will pay for those listed here, and they can't be brought back."
        } else {
          "Those that it has posted stay as they are."
        }
      </p>

      // A box that's ticked stays, so that a press never does less than the lead asked for.
      if @is_ticked or (not summary.open.is_empty() and not must_stand_aside) {
        <label>
          <input type="checkbox" checked={edit @is_ticked}/>
          "Also call off its open questions"
        </label>
        <OpenQuestions open={summary.open}/>
      } else if not summary.open.is_empty() {
        <StandAside job="call off its open questions"/>
      }
      if @is_ticked {
        <Field
          label="Reason"
          name="reason"
          hint="Everyone will see this, with your name."
          required
        />
      }
      <footer>
        <button type="button" autofocus on.click={on.close()}>"Cancel"</button>
        <button class="danger">"Stop it"</button>
      </footer>
    </form>
  </dialog.AlertDialog>
}

view OpenQuestions(open: List<OpenQuestion>) {
  if open.is_empty() {
    <p class="muted">"None is open now."</p>
  } else {
    <ul>
      for question in open {
        <li>"Question {question.number} (for {locale.date(question.date)})"</li>
      }
    </ul>
  }
}
