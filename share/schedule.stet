// When a series' questions open and close. The server posts by this, and the form previews by it.
import time
import ./terms { Terms }

// A question is never posted with less time left than this.
pub const least_notice = 1h

pub type DayCount = Int where 2 <= it <= 366, "Choose from 2 to 366 days."
pub type DaysAhead = Int where 1 <= it <= 7, "Choose from 1 to 7 days."

// Its days count from 0.
pub data Schedule {
  first_deadline: Moment,
  first_date: time.Date,
  days: DayCount,
  days_ahead: DaysAhead,
} where first_date.plus_days(days - 1) is not none, "That would run past the year 9999."

// All that a lead gives to start a series.
pub data Plan { terms: Terms, schedule: Schedule }

pub fn Schedule.deadline(self, day: Int) -> Moment { @first_deadline + 24h * day }

pub fn Schedule.opening(self, day: Int) -> Moment { @deadline(day) - 24h * @days_ahead }

// The date that the day's question is about.
pub fn Schedule.date(self, day: Int) -> time.Date {
  require 0 <= day < @days

  @first_date.plus_days(day) else panic("even the last day has a date")
}
