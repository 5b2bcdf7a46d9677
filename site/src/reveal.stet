// What a question's screen shows after the deadline.
import avatar { Avatar }
import calls
import ../../share/figures { written }
import ../../src/questions { Sheet }
import ../../src/readings
import ./layout { Field }
import ./range_chart { RangeChart }
import ./sheets
import ./wording

pub view Reveal(sheet: Sheet) {
  live reading = sheets.reading(sheet)

  if @reading is none and sheet.may_judge {
    <div class="card stack">
      <h2>"What was the reading?"</h2>
      <ReadingForm sheet={sheet} verb="Record the reading"/>
    </div>
  }
  <div class="card stack">
    <hgroup>
      <h2>
        if @reading is some(value) {
          "The reading was {written(value)} {sheet.terms.unit}"
        } else {
          "Waiting for the reading"
        }
      </h2>
      <p class="verdict">{wording.verdict(sheet)}</p>
    </hgroup>
    if sheet.entries.any(entry => entry.has_answered) {
      <RangeChart entries={sheet.entries} terms={sheet.terms} reading={@reading}/>
    }
    if @reading is not none { <ReadingLog sheet={sheet}/> }
  </div>
  <Reasoning sheet={sheet}/>
}

view ReadingForm(sheet: Sheet, verb: Str, on.save) {
  live decision = calls.deciding_on(sheet.stage)

  <form
    class="reading-form"
    on.submit={
      await Server.readings.record(sheet.number, @decision.seen, form)
      form.reset()
      on.save()
    }
  >
    <Field label="Reading ({sheet.terms.unit})" name="reading" autocomplete="off" required/>
    <button class="primary">{verb}</button>
  </form>
}

view ReadingLog(sheet: Sheet) {
  var is_correcting = false

  <div class="row reading-log">
    <ul aria-label="Recorded readings">
      for i, recorded in sheet.readings key i {
        <li>
          if i == 0 { "Recorded as " } else { "Corrected to " }
          "{written(recorded.value)} {sheet.terms.unit} by {recorded.lead_name}, "
          {wording.day_and_time(recorded.at)}
        </li>
      }
    </ul>
    if sheet.may_judge {
      <button
        class="small end"
        aria-expanded={@is_correcting}
        on.click={@is_correcting = not @is_correcting}
      >
        "Correct the reading"
      </button>
    }
  </div>
  if @is_correcting {
    <ReadingForm sheet={sheet} verb="Save the correction" on.save={@is_correcting = false}/>
  }
}

view Reasoning(sheet: Sheet) {
  live explained = sheet.entries.filter(entry => not (entry.answer?.reasoning else "").is_blank())

  if not @explained.is_empty() {
    <h2>"What they were thinking"</h2>
    <ul class="list reasoning">
      for entry in @explained key entry.player.id {
        answer = entry.answer else continue
        <li>
          <Avatar name={entry.player.name} aria-hidden="true"/>
          <div>
            <small>"{entry.player.name}, {wording.range(answer.range, sheet.terms.unit)}"</small>
            <p class="remark">{answer.reasoning}</p>
          </div>
        </li>
      }
    </ul>
  }
}
