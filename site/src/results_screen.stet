// Every question of a season that has been scored or called off.
import fields
import icons { Icon }
import locale
import extra/data_table
import ../../share/figures { written }
import ../../src/results { ResultLine }
import ../../src/seasons
import ./layout { Pages, Shell }
import ./naming { Names }
import ./season_controls { FinishedBy, SeasonPicker }
import ./wording

view ResultsScreen(edit season: Int? = none) at "/results" in Shell {
  live found = await Server.results.list(@season)
  live all_seasons = await Server.seasons.list()

  <title>"Results"</title>
  <header>
    <hgroup>
      <p class="eyebrow">{wording.season(@found.season)}</p>
      <h1>"Results"</h1>
      <FinishedBy season={@found.season}/>
    </hgroup>
    <SeasonPicker seasons={@all_seasons} shown={@found.season} on.pick={@season = value}/>
  </header>
  if @found.lines.is_empty() {
    <div class="card empty">
      <Icon name={icons.chart_gantt}/>
      <p>"Each question is listed here once its reading is in."</p>
    </div>
  } else {
    <ResultsTable lines={@found.lines} names={@found.names}/>
  }
}

// The search reads a row's fields, and not what its cells draw.
data Row { result: ResultLine, title: Text, reading: Text, best: Text }

Row is fields.Fields

fn best_names(result: ResultLine, names: [Text]) -> List<Text> {
  result.best.map(position => names[position])
}

fn row_for(result: ResultLine, names: [Text]) -> Row {
  reading: Text = if result.reading is some(value) {
    "{written(value)} {result.unit}"
  } else {
    "Called off"
  }

  Row {
    result,
    title: wording.dated(result.title, result.date),
    reading,
    best: locale.list(best_names(result, names)),
  }
}

view ResultsTable(lines: List<ResultLine>, names: List<Text>) {
  live has_played = lines.any(line => line.your_cost is not none)
  live rows = lines.map(line => row_for(line, names))
  live columns = [
    data_table.column("result.title", "Question", cell_class: "wrap", also_shows: ["title"]),
    data_table.column("result.deadline", "Deadline"),
    data_table.column("result.reading", "Reading", also_shows: ["reading"]),
    data_table.column("best", "Best answer", sortable: false, cell_class: "wrap"),
    data_table.column("result.best_cost", "Best cost", cell_class: "wide-only"),
    data_table.column("result.your_cost", "Your cost", hidden: not @has_played),
  ]
  live table = data_table.table(
    @rows,
    row => "{row.result.number}",
    @columns,
    default_sort: "-result.deadline",
  )

  <data_table.Search table={@table} class="short"/>
  <data_table.Table table={@table} label="Results">
    view cell(row, field) {
      line = row.result
      match field {
        "result.title" => <a class="row-link" href="/questions/{line.number}">{row.title}</a>
        "result.deadline" => "{locale.moment_date(line.deadline)}"
        "result.reading" => <span class.badge={line.reading is none}>{row.reading}</span>
        "best" => <Names names={best_names(line, names)}/>
        "result.best_cost" => if line.best_cost is some(cost) { {written(cost)} }
        else => if line.your_cost is some(cost) { <strong>{written(cost)}</strong> }
      }
    }
  </data_table.Table>
  <Pages table={@table}/>
}
