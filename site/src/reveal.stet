// What a question's screen shows once it's no longer open.
import avatar { Avatar }
import calls
import icons { Icon }
import ../../share/figures { Figure, written }
import ../../src/questions { Card, Sheet }
import ../../src/readings
import ./layout { Field }
import ./naming { By, Name }
import ./range_chart { RangeChart }
import ./sheets
import ./wording

pub view Reveal(sheet: Sheet) {
  if sheets.reading(sheet) is some(reading) {
    <Scored sheet={sheet} reading={reading}/>
  } else {
    <Waiting sheet={sheet}/>
  }
  <Reasoning sheet={sheet}/>
}

// Whatever was on show stays, so that colleagues can tell whom calling it off has helped.
pub view CalledOff(sheet: Sheet, reason: Str) {
  if not sheet.shows_ranges {
    <div class="card empty"><Icon name={icons.ban}/><WhyOff sheet={sheet} reason={reason}/></div>
  } else {
    <div class="card stack">
      <hgroup><WhyOff sheet={sheet} reason={reason}/></hgroup>
      <RangeChart
        entries={sheet.entries}
        terms={sheet.card.terms}
        reading={sheet.readings.last()?.value}
      />
      if not sheet.readings.is_empty() { <ReadingLog sheet={sheet}/> }
    </div>
    <Reasoning sheet={sheet}/>
  }
}

view WhyOff(sheet: Sheet, reason: Str) {
  <h2>"Called off, so nobody pays"</h2>
  <p class="remark">{reason}</p>
  if sheet.called_off is some(signed) {
    <p class="called-off-by">"Called off " <By signed={signed} has_year={false}/></p>
  }
}

view Scored(sheet: Sheet, reading: Figure) {
  <div class="card stack">
    <Heading sheet={sheet}>"The reading was {written(reading)} {sheet.card.terms.unit}"</Heading>
    <RangeChart entries={sheet.entries} terms={sheet.card.terms} reading={reading}/>
    <ReadingLog sheet={sheet}/>
  </div>
}

// Whatever is typed is drawn at once. Players can follow the day's weather by it, and a lead can
// spot a slip before recording it.
view Waiting(sheet: Sheet) {
  var trial: Figure? = none

  <div class="card stack">
    <Heading sheet={sheet}>"Waiting for the reading"</Heading>
    if sheet.card.may_judge {
      <ReadingForm card={sheet.card} verb="Record the reading" reading={edit @trial}/>
    } else {
      <Field
        label="Try a reading ({sheet.card.terms.unit})"
        class="short"
        value={edit @trial}
        data-never-store=""
      />
    }
    if @trial is some(reading) {
      <p class="muted" role="status">
        "Nothing is recorded yet. This is what that reading would cost."
      </p>
      <RangeChart
        entries={sheets.charged(sheet.entries, sheet.card.terms, reading)}
        terms={sheet.card.terms}
        reading={reading}
      />
    } else {
      <RangeChart entries={sheet.entries} terms={sheet.card.terms} reading={none}/>
    }
  </div>
}

view Heading(sheet: Sheet, children: view()) {
  <hgroup><h2>children()</h2><p class="verdict">{wording.verdict(sheet)}</p></hgroup>
}

view ReadingForm(card: Card, verb: Str, edit reading: Figure?, on.save) {
  live decision = calls.deciding_on(card.stage)

  <form
    class="reading-form"
    on.submit={
      await Server.readings.record(card.number, @decision.seen, form)
      form.reset()
      on.save()
    }
  >
    <Field
      label="Reading ({card.terms.unit})"
      name="reading"
      value={edit @reading}
      autocomplete="off"
      required
    />
    <button class="primary">{verb}</button>
  </form>
}

view ReadingLog(sheet: Sheet) {
  var is_correcting = false
  var correction: Figure? = none

  <div class="row reading-log">
    <ul aria-label="Recorded readings">
      for i, recorded in sheet.readings key i {
        <li>
          if i == 0 { "Recorded as " } else { "Corrected to " }
          "{written(recorded.value)} {sheet.card.terms.unit} "
          <By signed={recorded.signed} has_year={false}/>
        </li>
      }
    </ul>
    if sheet.card.may_judge {
      <button
        class="small end"
        aria-expanded={@is_correcting}
        on.click={
          @is_correcting = not @is_correcting
          @correction = none
        }
      >
        "Correct the reading"
      </button>
    }
  </div>
  if @is_correcting {
    <ReadingForm
      card={sheet.card}
      verb="Save the correction"
      reading={edit @correction}
      on.save={@is_correcting = false}
    />
  }
}

view Reasoning(sheet: Sheet) {
  live explained = sheet.entries.filter(entry => not (entry.answer?.reasoning else "").is_blank())

  if not @explained.is_empty() {
    <h2>"What they were thinking"</h2>
    <ul class="list">
      for entry in @explained key entry.player.id {
        answer = entry.answer else continue
        <li>
          <Avatar name={entry.player.name} aria-hidden="true"/>
          <div>
            <small>
              <Name name={entry.player.name}/>
              ", {wording.range(answer.range, sheet.card.terms.unit)}"
            </small>
            <p class="remark">{answer.reasoning}</p>
          </div>
        </li>
      }
    </ul>
  }
}
