// The button with which a lead calls a question off.
import calls
import icons { Icon }
import widgets/dialog
import ../../src/questions { Card }
import ../../src/readings { Asked }
import ./layout { Field }

pub view CallOffButton(card: Card) {
  live decision =
    calls.deciding_on(Asked { terms: card.terms, deadline: card.deadline, stage: card.stage })
  var is_asking = false

  <button on.click={@is_asking = true}><Icon name={icons.ban}/>"Call off"</button>
  if @is_asking {
    <dialog.Dialog aria-label="Call off this question?" on.close={@is_asking = false}>
      <form on.submit={await Server.readings.call_off(card.number, @decision.seen, form)}>
        <h2>"Call off this question?"</h2>
        <p>"Nobody will pay for it, and it can't be brought back."</p>
        <Field
          label="Reason"
          name="reason"
          hint="Everyone will see this, with your name."
          autofocus
          required
        />
        <footer>
          <button type="button" on.click={@is_asking = false}>"Keep it"</button>
          <button class="danger">"Call it off"</button>
        </footer>
      </form>
    </dialog.Dialog>
  }
}
