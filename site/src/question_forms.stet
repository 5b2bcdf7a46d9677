// The screen where a lead posts a question.
import editing { Draft }
import router
import ../../src/posting { Posting }
import ./layout { Field, Shell }

view PostScreen() at "/post" in Shell {
  var draft = Draft<Posting>.blank()

  <title>"Post a question"</title>
  <h1>"Post a question"</h1>
  <form
    class="card question-form"
    edits={edit @draft}
    key={1}
    on.submit={
      number = await Server.posting.post(form)
      form.reset()
      router.push("/questions/{number}")
    }
  >
    <TermsFields posting={edit @draft}/>
    <DeadlineField posting={edit @draft}/>
    <footer><button class="primary">"Post"</button></footer>
  </form>
}

view TermsFields(edit posting: Draft<Posting>) {
  <Field
    label="Question"
    value={edit @posting.terms.title}
    placeholder="Tomorrow's strongest gust at the airport"
    required
  />
  <label>
    "How it will be measured"
    <textarea
      value={edit @posting.terms.detail}
      placeholder="Optional, such as the station, the period and the instrument"
    ></textarea>
  </label>
  <div class="field-row">
    <Field label="Unit" value={edit @posting.terms.unit} required/>
    <Field label="Lowest figure" value={edit @posting.terms.lowest} required/>
    <Field label="Highest figure" value={edit @posting.terms.highest} required/>
  </div>
  <Field label="Multiple for a miss" type="number" value={edit @posting.terms.multiple} required/>
}

view DeadlineField(edit posting: Draft<Posting>) {
  <Field
    label="Deadline"
    hint="In this device's time zone. Everyone's ranges are hidden until then."
    type="datetime-local"
    value={edit @posting.deadline}
    required
  />
}
