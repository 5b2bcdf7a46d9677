// A request gets 256 MiB, and a season of 100 players and 1,830 questions has to be read within it.
// These give a tenth of that season a tenth of the memory. slow/largest_season.py plays all of it.
import calls
import tasks
import server/backend { fake_user }
import server/private_rows { Private }
import ../share/figures { Range }
import ../share/terms { Terms }
import ./home
import ./questions
import ./records
import ./results
import ./standings
import ./state { CallOff, Forecast, Question, Reading, Stage, State }

const question_count = 183
const memory = (256 << 20) / 10

fn longest(size: Int) -> Text { "🌀".repeat(size) }

// Everything that people write is as long as it can be, and everyone ties on every question.
fn season_at(stage: Stage) -> State {
  at = Moment.epoch()
  terms = Terms {
    title: longest(120),
    detail: longest(500),
    unit: longest(12),
    lowest: 0,
    highest: 120,
  }

  var question = Question { season: 1, terms, deadline: at, stage }
  if stage is :scored(value) {
    question.readings.push(Reading { value, lead_id: "lead", at })
  }

  if stage is :called_off(_) {
    question.call_off = CallOff { lead_id: "lead", at, was_on_show: true }
  }

  var db = State {}
  db.names.put("lead", longest(100))
  for number in 1..=question_count { db.questions.put(number, question) }
  forecast = Forecast { range: Range { low: 30, high: 40 }, reasoning: longest(500) }
  for player in 0..100 {
    id = player.zero_pad(32)
    db.names.put(id, "{longest(98)}{player.zero_pad(2)}")
    db.players.put((1, id), ())
    for number in 1..=question_count { db.forecasts.put((number, id), Private(id, forecast)) }
  }

  db
}

type Screen = first | standings | results | record | question

test "no screen's data grows with all that a season's players have written" {
  set_time_limit(120s)
  db = season_at(each(Stage.open, :closed, :scored(35), :called_off(longest(200))))
  user = fake_user(0.zero_pad(32))
  screen = each(Screen.all)
  size = tasks.isolated(limits: tasks.Limits { memory }, () => match screen {
    :first => calls.result_as_json(home.board(user, db)).size
    :standings => calls.result_as_json(standings.table(user, db, none)).size
    :results => calls.result_as_json(results.list(user, db, none)).size
    :record => calls.result_as_json(records.of_player(user, db, user.id, none)).size
    :question => calls.result_as_json(questions.one(user, db, 1)).size
  })

  // A page fetches this again whenever anyone saves. It's enough for each question and each
  // player's answer to one of them, but not for a name beside every answer.
  expect size < 1_000_000
}
