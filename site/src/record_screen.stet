// One player's season, with what they might learn from it.
import locale
import extra/data_table
import ../../share/figures { written }
import ../../share/scoring
import ../../src/records { Record, RecordLine }
import ./axis
import ./coaching
import ./layout { Pages, Shell }
import ./naming { PlayerName }
import ./range_chart { Track }
import ./wording

view RecordScreen(player_id: Text, season: Int? = none) at "/standings/{player_id}" in Shell {
  live record = await Server.records.of_player(player_id, season)
  live player = @record.standing.player

  <title>{@player.name}</title>
  <header>
    <hgroup>
      <p class="eyebrow">{wording.season(@record.season)}</p>
      <h1><PlayerName player={@player}/></h1>
    </hgroup>
  </header>
  <Summary record={@record}/>
  <RecordTable lines={@record.lines}/>
}

view Summary(record: Record) {
  live tally = record.standing.tally
  live answered = record.lines.filter(line => line.range is not none)
  live aim =
    @answered.sum(line => scoring.best_hit_rate(line.multiple)) / F64(max(1, @answered.size))

  <dl class="stats">
    <div><dt>"Rank"</dt><dd>"{record.standing.rank} of {record.player_count}"</dd></div>
    <div>
      <dt>"Total"</dt>
      <dd>{written(@tally.total)}</dd>
      <dd>{wording.breakdown(@tally)}</dd>
    </div>
    <div>
      <dt>"Readings inside"</dt>
      <dd>"{@tally.inside} of {@answered.size}"</dd>
      if not @answered.is_empty() { <dd>"Aim for {@aim.to_fixed(0)}%"</dd> }
    </div>
    <div>
      <dt>"Misses"</dt>
      <dd>"{@tally.above + @tally.below}"</dd>
      <dd>"{@tally.above} too low, {@tally.below} too high"</dd>
    </div>
  </dl>
  if coaching.advice(@tally, @aim) is some(advice) { <p class="alert primary">{advice}</p> }
}

view RecordTable(lines: List<RecordLine>) {
  live columns = [
    data_table.column("title", "Question", cell_class: "wrap"),
    data_table.column("deadline", "Deadline"),
    data_table.column("given", "Range", has_data: false),
    data_table.column("drawn", "Against the reading", cell_class: "drawn", has_data: false),
    data_table.column("reading", "Reading"),
    data_table.column("cost", "Cost", cell_class: "card-top"),
  ]
  live table = data_table.table(lines, line => "{line.number}", @columns, default_sort: "-deadline")

  <data_table.Table table={@table} label="Record" empty="Nothing has been scored yet.">
    view cell(line, field) {
      match field {
        "title" => <a class="row-link" href="/questions/{line.number}">
          {wording.dated(line.title, line.date)}
        </a>
        "deadline" => "{locale.moment_date(line.deadline, :month_and_day)}"
        "given" => if line.range is some(range) {
          {wording.range(range, line.unit)}
        } else {
          <span class="badge">"Skipped"</span>
        }
        "drawn" => <Track
          range={line.range}
          reading={line.reading}
          scale={axis.around([line.reading - line.reach, line.reading + line.reach])}
        />
        "reading" => "{written(line.reading)} {line.unit}"
        else => <strong>{written(line.cost)}</strong>
      }
    }
  </data_table.Table>
  <Pages table={@table}/>
}
