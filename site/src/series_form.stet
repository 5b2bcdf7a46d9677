// The screen where a lead starts a series.
import editing { Draft }
import locale
import router
import ../../share/schedule { Plan, Schedule, least_notice }
import ../../share/terms { Terms }
import ../../src/account
import ../../src/series
import ./layout { Field, Shell }
import ./question_forms { Shortcuts, TermsFields, enter_terms, may_replace, next_midnight }
import ./wording

// Each question shows its own date, and most are answered days before it.
const templates: List<Terms> = question_forms.templates.map(terms => {
  subject = terms.title.strip_prefix("Tomorrow's ") else panic("each template is about tomorrow")
  Terms { ..terms, title: "{subject[..1].upper_ascii()}{subject[1..]}" }
})

view StartSeriesScreen() at "/series/new" in Shell {
  live is_lead = await Server.account.is_lead()

  <title>"Start a series"</title>
  <h1>"Start a series"</h1>
  if @is_lead { <SeriesForm/> } else { <p class="alert">"Only a lead can start a series."</p> }
}

view SeriesForm() {
  var opened_at = Clock.now()
  var midnight = next_midnight(Clock.now() + least_notice)
  var draft = Draft<Plan>.blank().preset((edit new) => {
    if @midnight is some(deadline) { new.schedule.first_deadline.set(deadline) }
  })

  action fill_in(terms: Terms) {
    skip if running

    if await may_replace(@draft.terms, templates) { enter_terms(edit @draft.terms, terms) }
  }

  <div class="with-aside aside-first">
    <aside class="card stack" aria-label="Shortcuts">
      <Shortcuts heading="Start from a template" choices={templates} on.pick={fill_in(value)}/>
    </aside>
    <form
      class="card"
      edits={edit @draft}
      key={1}
      on.submit={
        _ = await Server.series.start(form)
        form.reset()
        router.push("/series")
      }
    >
      <TermsFields terms={edit @draft.terms}/>
      <ScheduleFields schedule={edit @draft.schedule}/>
      if @draft.schedule.value() is some(schedule) {
        <dl class="preview" aria-live="polite">
          <Preview name="First" schedule={schedule} day={0} now={@opened_at}/>
          <Preview name="Last" schedule={schedule} day={schedule.days - 1} now={@opened_at}/>
        </dl>
      }
      <small class="muted">"Once it has started, a series can be stopped but not edited."</small>
      <footer><button class="primary">"Start the series"</button></footer>
    </form>
  </div>
}

view ScheduleFields(edit schedule: Draft<Schedule>) {
  <div class="schedule-fields">
    <Field
      label="First deadline"
      hint="In this device's time zone. Each of the others is 24 hours after the last."
      type="datetime-local"
      value={edit @schedule.first_deadline}
      required
    />
    <Field
      label="Date that the first question is about"
      hint="Each of the others is about the next date."
      type="date"
      value={edit @schedule.first_date}
      required
    />
    <Field
      label="Days that it runs"
      hint="From 2 to 366"
      type="number"
      value={edit @schedule.days}
      required
    />
    <Field
      label="Days ahead that each opens"
      hint="From 1 to 7 days before its deadline"
      type="number"
      value={edit @schedule.days_ahead}
      required
    />
  </div>
}

view Preview(name: Str, schedule: Schedule, day: Int, now: Moment) {
  live opening = schedule.opening(day)

  <div>
    <dt>"{name} question"</dt>
    <dd><strong>"For {locale.date(schedule.date(day))}"</strong></dd>
    <dd>
      if @opening <= now { "Opens at once" } else { "Opens {wording.day_and_time(@opening)}" }
    </dd>
    <dd>"Closes {wording.deadline(schedule.deadline(day))}"</dd>
  </div>
}
