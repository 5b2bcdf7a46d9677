// How figures and times are written on every screen.
import locale
import time
import ../../share/figures { Figure, Range, written }
import ../../share/scoring
import ../../share/terms { Terms }
import ../../src/players { Player }
import ../../src/questions { Card, Sheet, Turnout }
import ../../src/seasons { Season }
import ../../src/standings { Tally }
import ./sheets

pub fn season(season: Season) -> Text { season.name else "This season" }

// For a screen reader. naming.stet draws names.
pub fn spoken_name(player: Player) -> Text {
  if player.is_you { "{player.name} (you)" } else { player.name }
}

pub fn range(range: Range, unit: Str) -> Text {
  "{written(range.low)} to {written(range.high)} {unit}"
}

pub fn limits(terms: Terms) -> Text {
  "{written(terms.lowest)} to {written(terms.highest)} {terms.unit}"
}

pub fn breakdown(tally: Tally) -> Text {
  Tally { for_width, for_misses, for_skips, .. } = tally
  "Width {written(for_width)}, misses {written(for_misses)}, skips {written(for_skips)}"
}

// A series' question is always named with the date that it's about.
pub fn dated(title: Str, date: time.Date?) -> Text {
  if date is some(day) { "{title} (for {locale.date(day)})" } else { title }
}

pub fn title(card: Card) -> Text { dated(card.terms.title, card.series_day?.date) }

// This tells apart the daily repeats of one title. Beside a second date, it says which this is.
pub fn number_and_date(card: Card) -> Text {
  label = if card.series_day is none { "" } else { "Deadline " }
  "Question {card.number} · {label}{locale.moment_date(card.deadline)}"
}

pub fn turnout(turnout: Turnout) -> Text { "{turnout.answered} of {turnout.players} answered" }

// How a question that has closed went, for the reader if they're playing.
pub fn verdict(sheet: Sheet) -> Text {
  if sheet.entries.all(entry => not entry.has_answered) {
    return "Nobody answered, so nobody pays."
  }

  entry = sheets.your_entry(sheet) else return "{turnout(sheet.card.turnout)}."
  match (entry.answer, entry.cost, sheets.reading(sheet)) {
    (some(answer), some(cost), some(reading)) =>
      "{outcome(answer.range, reading, sheet.card.terms.unit)}, so you pay {written(cost)}."
    (some(answer), _, _) => "You said {range(answer.range, sheet.card.terms.unit)}."
    (none, some(cost), _) => "You skipped it, so you pay {written(cost)}, as the worst answer did."
    (none, none, _) => "You skipped it, so you'll pay the same as the worst answer."
  }
}

fn outcome(given: Range, reading: Figure, unit: Str) -> Text {
  miss = scoring.miss(given, reading)
  if miss == 0 { return "It was inside your range" }
  "It was {written(miss)} {unit} {if reading > given.high { "above" } else { "below" }} your range"
}

// As in "Mar 1, 9:30 PM".
pub fn day_and_time(at: Moment) -> Text {
  "{locale.moment_date(at, :month_and_day)}, {locale.moment_time(at)}"
}

// Forecasters work in UTC, so that follows the device's own time.
pub fn deadline(at: Moment) -> Text {
  minutes = at.ms().floor_div(60_000).floor_mod(24 * 60)
  "{day_and_time(at)} ({(minutes / 60).zero_pad(2)}:{(minutes % 60).zero_pad(2)} UTC)"
}
