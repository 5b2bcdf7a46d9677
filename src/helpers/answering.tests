// The calls that a forecaster makes.
import calls { Edit, ExportCall, Seen }
import server/scenarios { TestClient }
import ../../share/figures { Figure, Range }
import ../forecasts { Answer, RangeChange }
import ../questions
import ./leading { gust_terms }

pub fn an_answer(low: Figure, high: Figure, reasoning: Str = "") -> Answer? {
  Answer { range: Range { low, high }, reasoning }
}

// The call for someone's first range on a question from `post_gust`.
pub fn first_range(
  number: Int,
  low: Figure,
  high: Figure,
  reasoning: Str = "",
) -> ExportCall<Answer?> {
  change = Edit<Answer?>.of(none, an_answer(low, high, reasoning))
  Server.forecasts.enter(number, Seen.of(gust_terms), change)
}

// The row for someone's first range on a question with `gust_terms`.
pub fn first_row(number: Int, low: Figure, high: Figure) -> RangeChange {
  RangeChange { number, terms: gust_terms, was: none, range: Range { low, high } }
}

// What the server has saved for them.
pub fn own_answer(player: TestClient, number: Int) -> Answer? {
  player.send(Server.questions.one(number)).entries.first_where(it => it.player.is_you)?.answer
}

// Enters or changes their range, from a screen that's up to date.
pub fn answer(player: TestClient, number: Int, low: Figure, high: Figure, reasoning: Str = "") {
  sheet = player.send(Server.questions.one(number))
  saved = sheet.entries.first_where(entry => entry.player.is_you)?.answer
  change = Edit.of(saved, an_answer(low, high, reasoning))
  _ = player.send(Server.forecasts.enter(number, Seen.of(sheet.card.terms), change))
}

pub fn withdrawing(number: Int, low: Figure, high: Figure) -> ExportCall<()> {
  Server.forecasts.withdraw(number, Seen.of(Answer { range: Range { low, high } }))
}
