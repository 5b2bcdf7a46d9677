// A season's series, and the button with which a lead stops one.
import icons { Icon }
import locale
import ../../src/account
import ../../src/seasons
import ../../src/series_list { Summary }
import ./layout { Shell }
import ./naming { By }
import ./season_controls { SeasonPicker }
import ./stop_dialog { StopDialog }
import ./wording

view SeriesScreen(edit season: Int? = none) at "/series" in Shell {
  live found = await Server.series_list.all(@season)
  live all_seasons = await Server.seasons.list()
  live is_lead = await Server.account.is_lead()

  <title>"Series"</title>
  <header>
    <hgroup>
      <p class="eyebrow">{wording.season(@found.season)}</p>
      <h1>"Series"</h1>
    </hgroup>
    <SeasonPicker seasons={@all_seasons} shown={@found.season} on.pick={@season = value}/>
    if @is_lead {
      <a class="button primary" href="/series/new"><Icon name={icons.plus}/>"Start a series"</a>
    }
  </header>
  if @found.series.is_empty() {
    <div class="card empty">
      <Icon name={icons.calendar_days}/>
      <p>"A series asks the same question every day. Each that a lead starts is listed here."</p>
    </div>
  }
  for summary in @found.series {
    <SeriesDetails summary={summary} is_lead={@is_lead} must_stand_aside={@found.must_stand_aside}/>
  }
}

view SeriesDetails(summary: Summary, is_lead: Bool, must_stand_aside: Bool) {
  live terms = summary.plan.terms
  live schedule = summary.plan.schedule
  var is_asking = false

  <article class="card stack series" aria-label={@terms.title}>
    <div class="row">
      <h2>{@terms.title}</h2>
      if summary.stopped is not none {
        <span class="badge warning">"Stopped"</span>
      } else if summary.days_left == 0 {
        <span class="badge">"Ended"</span>
      } else {
        <span class="badge success">"Running"</span>
        if is_lead {
          <button class="end" aria-label="Stop {@terms.title}" on.click={@is_asking = true}>
            <Icon name={icons.circle_stop}/>
            "Stop"
          </button>
        }
      }
    </div>
    if not @terms.detail.is_blank() { <p class="remark">{@terms.detail}</p> }
    <dl class="facts">
      <Fact name="Next opening">
        {summary.next_opening.map(at => wording.deadline(at)) else "None"}
      </Fact>
      <Fact name="Days left to post">"{summary.days_left} of {@schedule.days}"</Fact>
      <Fact name="Dates">
        "{locale.date(@schedule.first_date)} to {locale.date(@schedule.date(@schedule.days - 1))}"
      </Fact>
      <Fact name="First deadline">{wording.deadline(@schedule.first_deadline)}</Fact>
      <Fact name="Each opens">"{@schedule.days_ahead.with_noun("day", "days")} ahead"</Fact>
      <Fact name="Charge">"Width + {@terms.multiple} × miss"</Fact>
      <Fact name="Limits">{wording.limits(@terms)}</Fact>
    </dl>
    if not summary.missed.is_empty() {
      dates = summary.missed.map(date => locale.date(date, :month_and_day))
      <p class="alert warning">"Missed, so nobody pays: {locale.list(dates)}"</p>
    }
    <ul class="signatures muted">
      <li>"Started " <By signed={summary.started}/></li>
      if summary.stopped is some(signed) { <li>"Stopped " <By signed={signed}/></li> }
    </ul>
  </article>

  // This outlasts the button, so that a lead is told why if the last day is posted meanwhile.
  if @is_asking {
    <StopDialog
      summary={summary}
      must_stand_aside={must_stand_aside}
      on.close={@is_asking = false}
    />
  }
}

view Fact(name: Str, children: view()) { <div><dt>{name}</dt><dd>children()</dd></div> }
