# Notes

## Open questions
There are none.

## Rules that must always hold

### Who may see and do what
- A **visitor** sees nothing of the contest. They can't test whether a name is taken, since someone who is joining is only told once they've given the mailed code.
- A **forecaster** sees every question, who has answered it, the series, the results and the standings. They enter, change and withdraw their own ranges, and nobody else's.
- A **lead** sees the same, and enters no ranges. Only a lead posts a question that isn't a series' day, edits one, starts or stops a series, invites or disables a forecaster, sets another person's name or adds a player to a full season. An **admin** is a lead who also gives out roles.
- Only a lead who isn't in the season's standings records or corrects a reading, calls a question off or finishes the season. That goes for an admin too.

### Names
- Nobody can choose a name that another account has, even one that's disabled or only invited. Case, spaces at the ends and repeated spaces are ignored. A withdrawn invitation frees its name, even if a finished season lists it.
- Nobody's name changes how a figure reads, or the order of the words and other names around it. A right-to-left name still reads right to left.

### Ranges
- Until the deadline, nobody else can see my range or my reasoning, not even a lead or an admin. Calling the question off neither shows a range that was sealed, even once its deadline passes, nor hides one that was on show.
- From the deadline on, no range is added, changed or withdrawn, even if the server's clock is set back after anyone could have seen it.
- A press saves just the figures that I typed and can see, for the question that I typed them for, or tells me why it didn't. A range that I withdraw is gone.
- Saving several ranges saves all of them or none. Each has to pass all that a single answer does, and keeps its saved reasoning.
- A range's low is never above its high, and both are within the question's limits.

### Questions and series
- A new deadline is always in the future, and a question never closes before its deadline or reopens. While it has an answer, it can only be postponed.
- A reading is only recorded after the deadline. If it's corrected, the earlier one stays on show.
- A series posts each of its days at most once, in its own season, with just the terms and the deadline that its lead set. The date that a question is about never changes, and is the same in every time zone.
- A day is never posted before it's due to open, or with under an hour left. Only in the second case is it missed, which charges nobody and doesn't lengthen the series.
- A series can't be edited, posts nothing once it's stopped and can't be started again. Who started it and who stopped it stay on show.
- Stopping a series changes nobody's total, and touches no question unless the lead asks to call off its open ones. Then either it's stopped and just those are called off, or nothing changes.

### Charges and seasons
- I'm charged the width of my range, plus the question's multiple times the distance by which the reading missed it. A reading exactly on either end is inside, and a skip costs the same as the worst answer.
- My total is the sum of my charges for that season's scored questions. The lowest total ranks first, and equal totals share a rank.
- Someone who has a range in a season stays in its standings.
- A season can't be finished while a series has days left to post. Once it's finished, its questions, series, players and totals never change, and it shows who finished it and when.
- A season of 100 players and 1,830 questions can be read, answered and finished, however much people write.

## Other rules that a user would notice

### Figures and times
- Figures have up to two decimals, may be negative, and are under 100,000 in size. They can be typed as the device's language writes them, as in 30,5, and are always shown with a point.
- Sums are exact, and units aren't weighted, so a knot, a millimeter and a hectopascal each cost one point.
- Times are entered and shown in the device's time zone, and a deadline is also shown in UTC.

### People
- Every forecaster plays in the current season, and pays a skip for each of its questions that they didn't answer, even one that closed before they joined or were invited. One who is disabled or made a lead drops out of it only if they have no range in it.
- A lead who is in the standings is told that another lead has to decide, and why. They still post and edit questions, start and stop series, and manage people, and an admin still gives out roles.
- Someone who is joining, and whose name is taken, chooses another on the same form with the same code. An invitation that's sent again may keep its name, or be given any that's free.
- Two people who already share a name may keep it, in any case or spacing. One who gives it up can't take it back while the other has it.
- An admin whom a start adds is called "Admin", or if that's taken, the first of "Admin 2", "Admin 3" and so on that's free.
- Every screen shows people's current names, even for a finished season. It leaves out any invisible characters that force a direction, such as U+202E, though they're saved.

### Questions
- A question's multiple is a whole number from 2 to 100, and its deadline can be up to a year ahead. Its limits bound the ranges, but not the reading.
- A skip is free if nobody answered.
- Ranges go on show when the server saves that the question has closed, a moment after its deadline. A question that's called off in that moment stays sealed.
- A question that's called off charges nobody, has no best answer, and can't be brought back. It shows the reason, the lead and the time, and any ranges, reasoning and readings that were on show.
- Calling a question off, withdrawing a range and finishing a season can't be undone. So if the question, the answer or the results have changed since they were shown, the first press is stopped.

### Answering
- When answering ahead, a blank or unchanged row is left alone, and one with only one figure is refused. A row that I've typed in keeps my figures, and counts as changed when they differ from what's saved now. Any other follows my other devices.
- On either form, unsaved figures are for the terms that they were typed for, even once they're put back after Back, a reload or a closed tab. If the lead has edited those, the next press saves nothing and says why. It's the same if a changed row's question has closed, or its range was changed on another device. The press after that leaves out a row that has closed, and saves the rest as they stand. A postponement stops nothing, and after a change of unit the figures aren't put back.
- The page keeps unsaved figures, and their terms, in the browser's storage until they're saved or I sign out.
- On a question's own form, I choose between my entry and another device's only where we've both changed it, and to different things. Withdrawing my range there clears it from the form, and keeps what I had typed and not saved.
- The cost drawing on that form marks what its flat part costs, and at least one higher cost. Its scale grows once the range is wider than half of the limits.

### Series
- A series runs for 2 to 366 days, and each question opens 1 to 7 days before its deadline. The first deadline is at least an hour away, and the others follow exactly 24 hours apart, so their local time moves when the clocks change.
- Days that are already due are posted as the series starts, earliest first. It then carries on whatever becomes of the lead who started it.
- A series' question is an ordinary one once it's posted, and what's done to it affects no other day. The date that it's about is shown wherever its title is. That date isn't tied to its deadline, since the app doesn't know the station's time zone, so the lead goes by the preview.
- The form for a series offers the templates without "Tomorrow's", and takes any title. "Ask again" offers a series' terms too, for a question with no date.
- Any lead can stop a series that has days left. The confirmation has an unticked box, "Also call off its open questions", which asks for one reason. It lists by number and date each that's open and not past its deadline, even if it was edited or postponed. There's no box if none is open, or for a lead in the standings, though one that's already ticked stays.
- If one of those questions opens, closes or is called off while the confirmation is up, or a day is missed, the next press with the box ticked changes nothing and says why. The list is brought up to date, and the reason stays. An edit, a postponement or an answer doesn't stop the press. If the series has ended or been stopped meanwhile, the confirmation stays up, and a press says so.

### Seasons and the first screen
- A season can be finished once it has a scored question, and all its others are scored or called off. If any series have days left, the refusal names them. The next season begins at once, with everyone at 0.
- A call-off or a finished season from before the app saved who did it names nobody.
- A player's record offers advice once they've answered five scored questions, if their misses lean one way or their hit rate is far below the best one for those multiples. Advice to go narrower takes ten.
- The first screen gives each question, and the latest result, its number and its deadline's date, which is labeled if it's from a series. A series' open questions share one card, which says how many the forecaster has yet to answer, and one that awaits its reading has a card of its own.
- The latest result, and the rank chart, go by when each question got its first reading, so a correction doesn't move one.
