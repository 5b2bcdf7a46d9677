// The first screen: what needs doing, how the last question went, and who is ahead.
import icons { Icon }
import widgets/relative_time { RelativeTime }
import ../../share/figures { written }
import ../../src/account
import ../../src/questions { Sheet }
import ../../src/standings { Standings }
import ./layout { Shell }
import ./range_chart { RangeChart }
import ./rules_card { Rules }
import ./sheets
import ./wording

view HomeScreen() at "/" in Shell {
  live board = await Server.questions.board()
  live table = await Server.standings.table(none)
  live is_lead = await Server.account.is_lead()

  <header>
    <h1>"Questions"</h1>
    if @is_lead {
      <a class="button" href="/series/new"><Icon name={icons.calendar_days}/>"Start a series"</a>
      <a class="button primary" href="/post"><Icon name={icons.plus}/>"Post a question"</a>
    } else if @board.under_way.any(sheet => sheet.stage is :open) {
      <a class="button primary" href="/answer"><Icon name={icons.list_checks}/>"Answer ahead"</a>
    }
  </header>
  <div class="with-aside">
    <div class="stack roomy">
      if @board.under_way.is_empty() { <NothingOpen is_lead={@is_lead}/> }
      <ul class="question-cards" aria-label="Under way">
        for sheet in @board.under_way { <QuestionCard sheet={sheet}/> }
      </ul>
      if @board.latest_result is some(sheet) { <LatestResult sheet={sheet}/> }
    </div>
    <aside class="stack roomy" aria-label="The contest">
      if @table.scored_count > 0 { <Leaders table={@table}/> }
      <div class="card stack"><h2>"How it's scored"</h2><Rules/></div>
    </aside>
  </div>
}

view NothingOpen(is_lead: Bool) {
  <div class="card empty">
    <Icon name={icons.cloud_sun}/>
    <h2>"All quiet"</h2>
    <p>
      if is_lead {
        "No question is open. Post one, and your colleagues will see it here."
      } else {
        "No question is open. The next will appear here when a lead posts it."
      }
    </p>
  </div>
}

view QuestionCard(sheet: Sheet) {
  live answer = sheets.your_entry(sheet)?.answer
  live is_open = sheet.stage is :open
  live needs_you = if @is_open { sheet.may_answer and @answer is none } else { sheet.may_judge }

  <li class="card question-card" class.needs-you={@needs_you}>
    <div>
      <p class="eyebrow">{wording.number_and_date(sheet)}</p>
      <h2><a href="/questions/{sheet.number}">{wording.title(sheet)}</a></h2>
      <small class="muted">
        if @is_open { "Closes " } else { "Closed " }
        <RelativeTime at={sheet.deadline} is_past={not @is_open}/>
        " · {wording.turnout(sheet)}"
      </small>
    </div>
    if @needs_you {
      <span class="next-step">
        if @is_open { "Enter your range" } else { "Record the reading" }
        <Icon name={icons.arrow_right}/>
      </span>
    } else if not @is_open and sheet.must_stand_aside {
      <span class="muted">"You're in the standings, so another lead has to record it."</span>
    } else if not @is_open {
      <span class="badge warning">"Waiting for the reading"</span>
    } else if @answer is some(given) {
      <span class="badge success">
        <Icon name={icons.lock}/>
        {wording.range(given.range, sheet.terms.unit)}
      </span>
    } else {
      <span class="badge primary">"Open"</span>
    }
  </li>
}

view LatestResult(sheet: Sheet) {
  <div class="card stack">
    <hgroup>
      <p class="eyebrow">"Latest result · {wording.number_and_date(sheet)}"</p>
      <h2><a href="/questions/{sheet.number}">{wording.title(sheet)}</a></h2>
      <p class="verdict">{wording.verdict(sheet)}</p>
    </hgroup>
    <RangeChart entries={sheet.entries} terms={sheet.terms} reading={sheets.reading(sheet)}/>
  </div>
}

// The first five, and the reader wherever they are.
view Leaders(table: Standings) {
  <div class="card stack">
    <h2>"Lowest totals"</h2>
    <ol class="list compact leaders">
      for i, row in table.rows if i < 5 or row.player.is_you key row.player.id {
        <li class.yours={row.player.is_you}>
          <span class="muted number">"{row.rank}"</span>
          <div>{wording.name(row.player)}</div>
          <strong class="number">{written(row.tally.total)}</strong>
        </li>
      }
    </ol>
    <a href="/standings">"Full standings"</a>
  </div>
}
