// One question, at whatever stage it has reached.
import avatar { Avatar }
import icons { Icon }
import widgets/relative_time { RelativeTime }
import ../../src/questions { Card, Sheet }
import ../../src/state { Stage }
import ./answer_form { AnswerForm }
import ./call_off { CallOffButton }
import ./layout { Shell }
import ./naming { Name }
import ./reveal { CalledOff, Reveal }
import ./sheets
import ./stand_aside { StandAside }
import ./wording

view QuestionScreen(number: Int) at "/questions/{number}" in Shell {
  live sheet = await Server.questions.one(number)
  live card = @sheet.card

  <title>{wording.title(@card)}</title>
  <header>
    <hgroup>
      <p class="eyebrow">"Question {number}"</p>
      <h1>{wording.title(@card)}</h1>
      if not @card.terms.detail.is_blank() { <p class="remark">{@card.terms.detail}</p> }
    </hgroup>
    if @card.may_judge { <CallOffButton card={@card}/> }
    if @card.stage is :open and (@card.may_judge or @card.must_stand_aside) {
      <a class="button" href="/questions/{number}/edit"><Icon name={icons.pencil}/>"Edit"</a>
    }
  </header>
  if @card.must_stand_aside { <StandAside job={decisions_at(@card.stage)}/> }
  <Facts card={@card}/>
  match @card.stage {
    :open => <div class="with-aside">
      if @card.may_answer { <AnswerForm sheet={@sheet} key={number}/> } else { <SealedNotice/> }
      <WhoHasAnswered sheet={@sheet}/>
    </div>
    :closed | :scored(_) => <Reveal sheet={@sheet}/>
    :called_off(reason) => <CalledOff sheet={@sheet} reason={reason}/>
  }
}

table decisions_at(stage: Stage) -> Str {
  :scored(_) => "correct this question's reading or call it off"
  else       => "record this question's reading or call it off"
}

view Facts(card: Card) {
  live terms = card.terms

  <dl class="facts">
    <div>
      <dt>
        if card.stage is :open {
          "Closes " <RelativeTime at={card.deadline}/>
        } else {
          "Deadline"
        }
      </dt>
      <dd>{wording.deadline(card.deadline)}</dd>
    </div>
    <div><dt>"Charge"</dt><dd>"Width + {@terms.multiple} × miss"</dd></div>
    <div>
      <dt>"Limits"</dt>
      <dd>{wording.limits(@terms)}</dd>
    </div>
  </dl>
}

view SealedNotice() {
  <div class="card empty">
    <Icon name={icons.lock}/>
    <h2>"The ranges are sealed"</h2>
    <p>"Not even a lead can see them. They appear here at the deadline."</p>
  </div>
}

view WhoHasAnswered(sheet: Sheet) {
  <aside class="card stack" aria-label="Who has answered">
    <h2>{wording.turnout(sheet.card.turnout)}</h2>
    <ul class="list compact">
      for entry in sheet.entries key entry.player.id {
        <li>
          <Avatar name={entry.player.name} aria-hidden="true"/>
          <div><Name name={entry.player.name}/></div>
          if entry.has_answered {
            <span class="badge success"><Icon name={icons.lock}/>"Sealed"</span>
          } else {
            <small class="muted">"Not yet"</small>
          }
        </li>
      }
    </ul>
    <small class="muted">"Whoever skips pays the same as the worst answer."</small>
  </aside>
}
