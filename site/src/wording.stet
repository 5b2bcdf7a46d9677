// How figures and times are written on every screen.
import locale
import ../../share/figures { Range, written }
import ../../src/questions { Sheet }

pub fn range(range: Range, unit: Str) -> Text {
  "{written(range.low)} to {written(range.high)} {unit}"
}

pub fn turnout(sheet: Sheet) -> Text {
  "{sheet.entries.count(entry => entry.has_answered)} of {sheet.entries.size} answered"
}

// As in "Mar 1, 9:30 PM".
pub fn day_and_time(at: Moment) -> Text {
  "{locale.moment_date(at, :month_and_day)}, {locale.moment_time(at)}"
}

// Forecasters work in UTC, so that follows the device's own time.
pub fn deadline(at: Moment) -> Text {
  minutes = at.ms().floor_div(60_000).floor_mod(24 * 60)
  "{day_and_time(at)} ({(minutes / 60).zero_pad(2)}:{(minutes % 60).zero_pad(2)} UTC)"
}
