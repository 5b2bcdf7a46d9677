// The first screen: what needs doing, how the last question went, and who is ahead.
import icons { Icon }
import locale
import widgets/relative_time { RelativeTime }
import ../../share/figures { written }
import ../../src/account
import ../../src/home
import ../../src/questions { Card, Sheet }
import ../../src/standings { Standings }
import ./layout { Shell }
import ./naming { PlayerName }
import ./range_chart { RangeChart }
import ./rules_card { Rules }
import ./sheets
import ./wording

view HomeScreen() at "/" in Shell {
  live board = await Server.home.board()
  live table = await Server.standings.table(none)
  live is_lead = await Server.account.is_lead()

  <header>
    <h1>"Questions"</h1>
    if @is_lead {
      <a class="button" href="/series/new"><Icon name={icons.calendar_days}/>"Start a series"</a>
      <a class="button primary" href="/post"><Icon name={icons.plus}/>"Post a question"</a>
    } else if @board.under_way.any(card => card.stage is :open) {
      <a class="button primary" href="/answer"><Icon name={icons.list_checks}/>"Answer ahead"</a>
    }
  </header>
  <div class="with-aside">
    <div class="stack roomy">
      if @board.under_way.is_empty() { <NothingOpen is_lead={@is_lead}/> }
      <ul class="question-cards" aria-label="Under way">
        for group in grouped(@board.under_way) key group[0].number {
          if open_series(group[0]) is some(series) {
            <SeriesCard title={@board.series_titles[series]} days={group}/>
          } else {
            <QuestionCard card={group[0]}/>
          }
        }
      </ul>
      if @board.latest_result is some(sheet) { <LatestResult sheet={sheet}/> }
    </div>
    <aside class="stack roomy" aria-label="The contest">
      if @table.scored_count > 0 { <Leaders table={@table}/> }
      <div class="card stack"><h2>"How it's scored"</h2><Rules/></div>
    </aside>
  </div>
}

fn open_series(card: Card) -> Int? {
  if card.stage is :open { card.series_day?.series } else { none }
}

// A series' open questions are drawn together, and go where the first of them would.
fn grouped(under_way: [Card]) -> List<List<Card>> {
  var found = List<List<Card>>()
  for card in under_way {
    series = open_series(card)
    if series is not none
        and found.find_where(group => open_series(group[0]) == series) is some(at) {
      found[at].push(card)
    } else {
      found.push([card])
    }
  }

  found
}

view NothingOpen(is_lead: Bool) {
  <div class="card empty">
    <Icon name={icons.cloud_sun}/>
    <h2>"All quiet"</h2>
    <p>
      if is_lead {
        "No question is open. Post one, and your colleagues will see it here."
      } else {
        "No question is open. The next will appear here when it's posted."
      }
    </p>
  </div>
}

view QuestionCard(card: Card) {
  live answer = card.your_range
  live is_open = card.stage is :open
  live needs_you = if @is_open { card.may_answer and @answer is none } else { card.may_judge }

  <li class="card question-card" class.needs-you={@needs_you}>
    <div>
      <p class="eyebrow">{wording.number_and_date(card)}</p>
      <h2><a href="/questions/{card.number}">{wording.title(card)}</a></h2>
      <small class="muted">
        if @is_open { "Closes " } else { "Closed " }
        <RelativeTime at={card.deadline} is_past={not @is_open}/>
        " · {wording.turnout(card.turnout)}"
      </small>
    </div>
    if @needs_you {
      <span class="next-step">
        if @is_open { "Enter your range" } else { "Record the reading" }
        <Icon name={icons.arrow_right}/>
      </span>
    } else if not @is_open and card.must_stand_aside {
      <span class="muted">"You're in the standings, so another lead has to record it."</span>
    } else if not @is_open {
      <span class="badge warning">"Waiting for the reading"</span>
    } else if @answer is some(given) {
      <span class="badge success">
        <Icon name={icons.lock}/>
        {wording.range(given, card.terms.unit)}
      </span>
    } else {
      <span class="badge primary">"Open"</span>
    }
  </li>
}

view SeriesCard(title: Str, days: List<Card>) {
  live may_answer = days.any(card => card.may_answer)
  live unanswered = days.count(card => card.your_range is none)
  live needs_you = @may_answer and @unanswered > 0

  <li class="card series-card" class.needs-you={@needs_you}>
    <div class="row">
      <h2>{title}</h2>
      if @needs_you {
        <a class="next-step end" href="/answer">
          "{@unanswered} to answer" <Icon name={icons.arrow_right}/>
        </a>
      } else if @may_answer {
        <span class="badge success end">"All answered"</span>
      }
    </div>
    <ul aria-label={title}>
      for card in days { <SeriesLine card={card} series_title={title}/> }
    </ul>
  </li>
}

view SeriesLine(card: Card, series_title: Str) {
  date = card.series_day?.date else return

  <li>
    <a href="/questions/{card.number}">
      if card.terms.title == series_title {
        "For {locale.date(date, :month_and_day)}"
      } else {
        {wording.title(card)}
      }
    </a>
    <small class="muted">"Q{card.number} · Closes {wording.day_and_time(card.deadline)}"</small>
    if card.your_range is some(given) {
      <span class="badge success">{wording.range(given, card.terms.unit)}</span>
    } else if card.may_answer {
      <span class="badge">"Not yet"</span>
    } else {
      <small class="muted">{wording.turnout(card.turnout)}</small>
    }
  </li>
}

view LatestResult(sheet: Sheet) {
  <div class="card stack">
    <hgroup>
      <p class="eyebrow">"Latest result · {wording.number_and_date(sheet.card)}"</p>
      <h2><a href="/questions/{sheet.card.number}">{wording.title(sheet.card)}</a></h2>
      <p class="verdict">{wording.verdict(sheet)}</p>
    </hgroup>
    <RangeChart entries={sheet.entries} terms={sheet.card.terms} reading={sheets.reading(sheet)}/>
  </div>
}

// The first five, and the reader wherever they are.
view Leaders(table: Standings) {
  <div class="card stack">
    <h2>"Lowest totals"</h2>
    <ol class="list compact leaders">
      for i, row in table.rows if i < 5 or row.player.is_you key row.player.id {
        <li class.yours={row.player.is_you}>
          <span class="muted number">"{row.rank}"</span>
          <div><PlayerName player={row.player}/></div>
          <strong class="number">{written(row.tally.total)}</strong>
        </li>
      }
    </ol>
    <a href="/standings">"Full standings"</a>
  </div>
}
