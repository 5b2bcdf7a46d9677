// Everyone's totals for a season, and what they paid for.
import avatar { Avatar }
import fields
import icons { Icon }
import extra/data_table
import ../../share/figures { Amount, written }
import ../../src/account
import ../../src/seasons
import ../../src/standings { Standing, Tally }
import ./layout { Pages, Shell }
import ./naming { Names, PlayerName }
import ./race_chart { RaceChart }
import ./season_controls { FinishButton, FinishedBy, SeasonPicker }
import ./stand_aside { StandAside }
import ./wording

view StandingsScreen(edit season: Int? = none) at "/standings" in Shell {
  live table = await Server.standings.table(@season)
  live all_seasons = await Server.seasons.list()
  live is_lead = await Server.account.is_lead()
  live is_finished = @table.season.name is not none
  live offers_finish = @is_lead and not @is_finished and @table.scored_count > 0

  <title>"Standings"</title>
  <header>
    <hgroup>
      <p class="eyebrow">{wording.season(@table.season)}</p>
      <h1>"Standings"</h1>
      <p>
        "The lowest total wins. {@table.scored_count.with_noun("question", "questions")} scored."
      </p>
      <FinishedBy season={@table.season}/>
    </hgroup>
    <SeasonPicker seasons={@all_seasons} shown={@table.season} on.pick={@season = value}/>
    if @offers_finish and not @table.must_stand_aside { <FinishButton scores={@table.scores}/> }
  </header>
  if @offers_finish and @table.must_stand_aside { <StandAside job="finish it"/> }
  if @is_finished { <Winners rows={@table.rows}/> }
  if @table.scored_count == 0 {
    <div class="card empty">
      <Icon name={icons.trophy}/>
      <p>"Everyone is on 0 until the first reading is recorded."</p>
    </div>
  } else {
    <StandingsTable rows={@table.rows} season={@table.season.number}/>
    if @table.scored_count > 1 and @table.rows.size > 1 {
      <div class="card stack">
        <h2>"Rank after each question"</h2>
        <RaceChart rows={@table.rows} numbers={@table.recent_questions}/>
      </div>
    }
  }
}

view Winners(rows: List<Standing>) {
  best = rows.first() else return
  names = rows.filter(row => row.rank == 1).map(row => row.player.name)

  <p class="winners">
    <Icon name={icons.trophy} class="best"/>
    <span><Names names={names}/> " won, with {written(best.tally.total)}."</span>
  </p>
}

// The table sorts by its rows' own fields.
data Line { standing: Standing, behind: Amount }

Line is fields.Fields

view StandingsTable(rows: List<Standing>, season: Int) {
  live lowest = rows.first()?.tally.total else 0
  live highest = rows.last()?.tally.total else 0
  live lines = rows.map(standing => Line { standing, behind: standing.tally.total - @lowest })
  live columns = [
    data_table.column("standing.rank", "Rank", width: 80, cell_class: "card-top rank"),
    data_table.column("standing.player.name", "Forecaster", cell_class: "card-top forecaster"),
    data_table.column("standing.tally.total", "Total", cell_class: "card-top"),
    data_table.column("behind", "Behind", cell_class: "wide-only"),
    data_table.column("paid_for", "Paid for", cell_class: "paid-for", has_data: false),
    data_table.column("standing.tally.inside", "Inside"),
    data_table.column("standing.tally.skipped", "Skipped", cell_class: "wide-only"),
  ]
  live table = data_table.table(
    @lines,
    line => line.standing.player.id,
    @columns,
    default_sort: "standing.rank",
  )

  <data_table.Table table={@table} label="Standings" class="standings">
    view cell(line, field) {
      Standing { player, rank, recent_ranks, tally } = line.standing
      match field {
        "standing.rank" => <span class="place">"{rank}" <Climb ranks={recent_ranks}/></span>
        "standing.player.name" => <span class="person" class.yours={player.is_you}>
          <Avatar name={player.name} aria-hidden="true"/>
          <a class="row-link" href="/standings/{player.id}?season={season}">
            <PlayerName player={player}/>
          </a>
        </span>
        "standing.tally.total" => <strong>{written(tally.total)}</strong>
        "behind" => if line.behind > 0 { "+{written(line.behind)}" } else { "–" }
        "paid_for" => <Breakdown tally={tally} longest={@highest}/>
        "standing.tally.inside" => "{tally.inside} of {tally.inside + tally.above + tally.below}"
        else => "{tally.skipped}"
      }
    }
  </data_table.Table>
  <Pages table={@table}/>
  <Legend/>
}

// How many places someone gained or lost on the latest question.
view Climb(ranks: List<Int>) {
  if ranks.size < 2 { return }

  places = ranks[ranks.size - 2] - ranks[ranks.size - 1]

  if places > 0 {
    <small class="success" role="img" aria-label="Up {places}">"▲{places}"</small>
  } else if places < 0 {
    <small class="danger" role="img" aria-label="Down {-places}">"▼{-places}"</small>
  }
}

// A total as a bar, in which `longest` would fill the room.
view Breakdown(tally: Tally, longest: Amount) {
  live words = wording.breakdown(tally)

  <span class="breakdown" role="img" aria-label={@words} data-tip={@words}>
    if longest > 0 {
      <i class="for-width" style.width="{percent(tally.for_width, longest)}%"></i>
      <i class="for-misses" style.width="{percent(tally.for_misses, longest)}%"></i>
      <i class="for-skips" style.width="{percent(tally.for_skips, longest)}%"></i>
    }
  </span>
}

fn percent(part: Amount, whole: Amount) -> F64 { 100.0 * F64(part.units) / F64(whole.units) }

view Legend() {
  <p class="legend">
    <span><i class="for-width"></i>"Width"</span>
    <span><i class="for-misses"></i>"Misses"</span>
    <span><i class="for-skips"></i>"Skips"</span>
  </p>
}
