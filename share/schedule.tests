fn date(text: Str) -> time.Date { time.Date.parse(text) else panic("that's a date") }

test "the longest series goes through a leap day, a day at a time" {
  first_deadline = date("2027-03-01").start_of_day() + 18h
  schedule = Schedule { first_deadline, first_date: date("2027-03-02"), days: 366, days_ahead: 7 }
  expect "{schedule.opening(0)}" == "2027-02-22T18:00:00.000Z"
  expect "{schedule.date(364)}" == "2028-02-29" and "{schedule.date(365)}" == "2028-03-01"
  expect "{schedule.deadline(365)}" == "2028-02-29T18:00:00.000Z"
}
