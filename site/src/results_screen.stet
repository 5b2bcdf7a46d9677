// Every question of a season that has been scored or called off.
import icons { Icon }
import locale
import extra/data_table
import ../../share/figures { written }
import ../../src/results { ResultLine }
import ../../src/seasons
import ./layout { Pages, Shell }
import ./season_controls { SeasonPicker }
import ./wording

view ResultsScreen(edit season: Int? = none) at "/results" in Shell {
  live found = await Server.results.list(@season)
  live all_seasons = await Server.seasons.list()

  <title>"Results"</title>
  <header>
    <hgroup>
      <p class="eyebrow">{wording.season(@found.season)}</p>
      <h1>"Results"</h1>
    </hgroup>
    <SeasonPicker seasons={@all_seasons} shown={@found.season} on.pick={@season = value}/>
  </header>
  if @found.lines.is_empty() {
    <div class="card empty">
      <Icon name={icons.chart_gantt}/>
      <p>"Each question is listed here once its reading is in."</p>
    </div>
  } else {
    <ResultsTable lines={@found.lines}/>
  }
}

view ResultsTable(lines: List<ResultLine>) {
  live has_played = lines.any(line => line.your_cost is not none)
  live columns = [
    data_table.column("title", "Question", cell_class: "wrap"),
    data_table.column("deadline", "Deadline"),
    data_table.column("reading", "Reading"),
    data_table.column("best", "Best answer", cell_class: "wrap", has_data: false),
    data_table.column("best_cost", "Best cost", cell_class: "wide-only"),
    data_table.column("your_cost", "Your cost", hidden: not @has_played),
  ]
  live table = data_table.table(lines, line => "{line.number}", @columns, default_sort: "-deadline")

  <data_table.Search table={@table} class="short"/>
  <data_table.Table table={@table} label="Results">
    view cell(line, field) {
      match field {
        "title" => <a class="row-link" href="/questions/{line.number}">{line.title}</a>
        "deadline" => "{locale.moment_date(line.deadline)}"
        "reading" => if line.reading is some(value) {
          "{written(value)} {line.unit}"
        } else {
          <span class="badge">"Called off"</span>
        }
        "best" => "{locale.list(line.best_names)}"
        "best_cost" => if line.best_cost is some(cost) { {written(cost)} }
        else => if line.your_cost is some(cost) { <strong>{written(cost)}</strong> }
      }
    }
  </data_table.Table>
  <Pages table={@table}/>
}
