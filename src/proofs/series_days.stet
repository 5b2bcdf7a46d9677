// What the claims in series_days.stet compare with.
part of series_days

// Whether the questions that were added are just the series' days so far, each posted in time.
spec fn has_posted(
  before: QuestionTable,
  after: QuestionTable,
  series_number: Int,
  series: Series,
  now: Moment,
) -> Bool {
  schedule = series.plan.schedule
  series.outcomes.size <= schedule.days
    and (every number: Int {
      identical(after.row(number), before.row(number))
        or (before.row(number) is none
          and after.row(number) is some(question)
          and question.series_day is some(posted)
          and posted.series == series_number
          and series.outcomes.get(posted.day) == :posted(number)
          and schedule.first_date.plus_days(posted.day) == posted.date
          and schedule.opening(posted.day) <= now
          and now + 1h <= question.deadline
          and question == Question {
            season: series.season,
            terms: series.plan.terms,
            deadline: schedule.deadline(posted.day),
            series_day: posted,
          })
    })
    and every day, outcome in series.outcomes {
      match outcome {
        :posted(number) => after.row(number)?.series_day is some(posted)
          and posted.series == series_number
          and posted.day == day
        :missed => schedule.deadline(day) < now + 1h
      }
    }
}
