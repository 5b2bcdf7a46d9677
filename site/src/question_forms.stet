// The screens where a lead posts a question, and edits one.
import editing { Draft }
import locale
import router
import time
import widgets/dialog
import ../../share/figures { Multiple }
import ../../share/scoring
import ../../share/terms { Terms }
import ../../src/posting { Posting }
import ./figure_fields { enter_figure }
import ./layout { Field, Shell }
import ./wording

pub const templates: List<Terms> = [
  Terms { title: "Tomorrow's strongest gust at the airport", unit: "kt", lowest: 0, highest: 120 },
  Terms { title: "Tomorrow's rainfall at the airport", unit: "mm", lowest: 0, highest: 300 },
  Terms { title: "Tomorrow's lowest pressure", unit: "hPa", lowest: 960, highest: 1040 },
  Terms { title: "Tomorrow's highest temperature", unit: "°C", lowest: 15, highest: 45 },
  Terms { title: "Tomorrow's wave height at the buoy", unit: "m", lowest: 0, highest: 12 },
]

view PostScreen() at "/post" in Shell {
  live recent = await Server.posting.recent_terms()
  var midnight = next_midnight(Clock.now())
  var draft = Draft<Posting>.blank().preset((edit new) => {
    if @midnight is some(deadline) { new.deadline.set(deadline) }
  })

  action fill_in(terms: Terms) {
    skip if running

    if await may_replace(@draft.terms, templates + @recent) {
      enter_terms(edit @draft.terms, terms)
    }
  }

  <title>"Post a question"</title>
  <h1>"Post a question"</h1>
  <div class="with-aside aside-first">
    <aside class="card stack" aria-label="Shortcuts">
      if not @recent.is_empty() {
        <Shortcuts heading="Ask again" choices={@recent} on.pick={fill_in(value)}/>
      }
      unused = templates.filter(template => @recent.all(terms => terms.title != template.title))
      if not unused.is_empty() {
        <Shortcuts heading="Start from a template" choices={unused} on.pick={fill_in(value)}/>
      }
    </aside>
    <form
      class="card"
      edits={edit @draft}
      key={1}
      on.submit={
        number = await Server.posting.post(form)
        form.reset()
        router.push("/questions/{number}")
      }
    >
      <TermsFields terms={edit @draft.terms}/>
      <DeadlineField deadline={edit @draft.deadline}/>
      <footer><button class="primary">"Post"</button></footer>
    </form>
  </div>
}

pub view Shortcuts(heading: Str, choices: List<Terms>, on.pick: Terms) {
  <h2>{heading}</h2>
  <ul class="shortcuts-list" aria-label={heading}>
    for terms in choices key terms.title {
      <li><button class="link" on.click={on.pick(terms)}>{terms.title}</button></li>
    }
  </ul>
}

// Asks first, if the lead has written anything of their own.
pub fn may_replace(typed: Draft<Terms>, known: [Terms]) -> Bool {
  own_words(typed, known).is_empty()
    or await dialog.confirm(
      "Replace what you've written?",
      accept: "Replace it",
      is_destructive: true,
    )
}

pub fn enter_terms(edit draft: Draft<Terms>, terms: Terms) {
  draft.set(terms)
  enter_figure(edit draft.lowest, terms.lowest)
  enter_figure(edit draft.highest, terms.highest)
}

// The title and the detail, leaving out one that's blank or that one of `known` has too.
fn own_words(typed: Draft<Terms>, known: [Terms]) -> List<Text> {
  words: List<Text> = [typed.title.text(), typed.detail.text()]
  words.filter(text => {
    not text.is_blank() and known.all(terms => text != terms.title and text != terms.detail)
  })
}

pub fn next_midnight(now: Moment) -> Moment? {
  tomorrow = try (try locale.local_date(now)).plus_days(1)
  locale.moment_at(tomorrow, try time.TimeOfDay.read("00:00"))
}

view EditScreen(number: Int) at "/questions/{number}/edit" in Shell {
  live saved = await Server.posting.to_revise(number)
  var draft = Draft.of(@saved.posting)
  var unsaved: List<Text> = []

  // If the first answer comes in meanwhile, what was typed could never be saved.
  task put_back_fixed_terms {
    run while @saved.is_answered

    @unsaved.extend(own_words(@draft.terms, [@saved.posting.terms]))
    @draft.terms.set(@saved.posting.terms)
  }

  <title>"Edit question {number}"</title>
  <h1>{wording.dated("Edit question {number}", @saved.date)}</h1>
  <form
    class="card question-form"
    edits={edit @draft}
    key={number}
    on.submit={
      await Server.posting.revise(number, form)
      router.push("/questions/{number}")
    }
  >
    if @saved.is_answered {
      <p class="alert">
        "Someone has answered, so all that you can do is make the deadline later."
      </p>
    }
    for i, words in @unsaved key i {
      <p class="remark">"This couldn't be saved: “{words}”"</p>
    }
    <TermsFields terms={edit @draft.terms} disabled={@saved.is_answered}/>
    <DeadlineField deadline={edit @draft.deadline}/>
    <footer>
      <button class="primary">"Save"</button>
      <button type="button" on.click={router.push("/questions/{number}")}>"Cancel"</button>
    </footer>
  </form>
}

pub view TermsFields(edit terms: Draft<Terms>, ...fieldset) {
  <fieldset class="bare stack" ...>
    <Field label="Question" value={edit @terms.title} required/>
    <label>
      "How it will be measured"
      <textarea
        value={edit @terms.detail}
        placeholder="Optional, such as the station, the period and the instrument"
      ></textarea>
    </label>
    <div class="field-row">
      <Field label="Unit" value={edit @terms.unit} required/>
      <Field label="Lowest figure" value={edit @terms.lowest} required/>
      <Field label="Highest figure" value={edit @terms.highest} required/>
    </div>
    <small class="muted hint">
      "Every range has to fit between those figures, so leave room for a surprise."
    </small>
    <Field
      label="Multiple for a miss"
      class="short"
      type="number"
      value={edit @terms.multiple}
      hint={multiple_hint(@terms.multiple.value())}
      required
    />
  </fieldset>
}

fn multiple_hint(multiple: Multiple?) -> Text {
  chosen = multiple else return "A miss costs this many times its distance."
  "This rewards ranges that hold the reading {scoring.best_hit_rate(chosen).to_fixed(0)}% of the time."
}

view DeadlineField(edit deadline: Draft<Moment>) {
  <Field
    label="Deadline"
    class="short"
    hint="In this device's time zone. Everyone's ranges are hidden until then."
    type="datetime-local"
    value={edit @deadline}
    required
  />
}
