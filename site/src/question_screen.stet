// One question, at whatever stage it has reached.
import avatar { Avatar }
import icons { Icon }
import widgets/relative_time { RelativeTime }
import ../../src/questions { Sheet }
import ../../src/state { Stage }
import ./answer_form { AnswerForm }
import ./call_off { CallOffButton }
import ./layout { Shell }
import ./naming { Name }
import ./reveal { CalledOff, Reveal }
import ./sheets
import ./stand_aside { StandAside }
import ./wording

view QuestionScreen(number: Int) at "/questions/{number}" in Shell {
  live sheet = await Server.questions.one(number)

  <title>{wording.title(@sheet)}</title>
  <header>
    <hgroup>
      <p class="eyebrow">"Question {number}"</p>
      <h1>{wording.title(@sheet)}</h1>
      if not @sheet.terms.detail.is_blank() { <p class="remark">{@sheet.terms.detail}</p> }
    </hgroup>
    if @sheet.may_judge { <CallOffButton sheet={@sheet}/> }
    if @sheet.stage is :open and (@sheet.may_judge or @sheet.must_stand_aside) {
      <a class="button" href="/questions/{number}/edit"><Icon name={icons.pencil}/>"Edit"</a>
    }
  </header>
  if @sheet.must_stand_aside { <StandAside job={decisions_at(@sheet.stage)}/> }
  <Facts sheet={@sheet}/>
  match @sheet.stage {
    :open => <div class="with-aside">
      if @sheet.may_answer { <AnswerForm sheet={@sheet} key={number}/> } else { <SealedNotice/> }
      <WhoHasAnswered sheet={@sheet}/>
    </div>
    :closed | :scored(_) => <Reveal sheet={@sheet}/>
    :called_off(reason) => <CalledOff sheet={@sheet} reason={reason}/>
  }
}

table decisions_at(stage: Stage) -> Str {
  :scored(_) => "correct this question's reading or call it off"
  else       => "record this question's reading or call it off"
}

view Facts(sheet: Sheet) {
  live terms = sheet.terms

  <dl class="facts">
    <div>
      <dt>
        if sheet.stage is :open {
          "Closes " <RelativeTime at={sheet.deadline}/>
        } else {
          "Deadline"
        }
      </dt>
      <dd>{wording.deadline(sheet.deadline)}</dd>
    </div>
    <div><dt>"Charge"</dt><dd>"Width + {@terms.multiple} × miss"</dd></div>
    <div>
      <dt>"Limits"</dt>
      <dd>{wording.limits(@terms)}</dd>
    </div>
  </dl>
}

view SealedNotice() {
  <div class="card empty">
    <Icon name={icons.lock}/>
    <h2>"The ranges are sealed"</h2>
    <p>"Not even a lead can see them. They appear here at the deadline."</p>
  </div>
}

view WhoHasAnswered(sheet: Sheet) {
  <aside class="card stack" aria-label="Who has answered">
    <h2>{wording.turnout(sheets.turnout(sheet))}</h2>
    <ul class="list compact">
      for entry in sheet.entries key entry.player.id {
        <li>
          <Avatar name={entry.player.name} aria-hidden="true"/>
          <div><Name name={entry.player.name}/></div>
          if entry.has_answered {
            <span class="badge success"><Icon name={icons.lock}/>"Sealed"</span>
          } else {
            <small class="muted">"Not yet"</small>
          }
        </li>
      }
    </ul>
    <small class="muted">"Whoever skips pays the same as the worst answer."</small>
  </aside>
}
