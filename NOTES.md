# Notes

## Open questions
There are none.

## Rules that must always hold

### Who may see and do what
- A **visitor** sees nothing of the contest.
- A **forecaster** sees every question, who has answered it, the series, the results and the standings. They enter, change and withdraw their own ranges, and nobody else's.
- A **lead** sees the same, and doesn't play, so enters no ranges. Only a lead starts or stops a series, edits a question, records a reading, calls a question off or finishes a season. Apart from a series' own days, only a lead posts a question. A lead also invites and disables forecasters. Nobody else sets another person's name, or adds a player to a full season.
- An **admin** is a lead who also gives out roles, even while they're in the standings.

### Names
- Nobody can choose a name that another account has, even one that's disabled or only invited. Case, spaces at the ends and repeated spaces are ignored.
- A withdrawn invitation frees its name, even if a finished season lists it.
- Nobody's name changes how a figure reads, or the order of the words and other names around it. A right-to-left name still reads right to left.
- A visitor can't test whether a name is taken. Someone who is joining is only told once they've given the mailed code.

### Ranges
- Until the deadline, nobody else can see my range or my reasoning, not even a lead or an admin.
- My range is saved just as I entered it, and is gone if I withdraw it.
- A press saves just the figures that I typed and can see, for the question that I typed them for, or tells me why it didn't.
- Saving several ranges saves all of them or none. Each has to pass all that a single answer does, keeps its saved reasoning, and is hidden until its own deadline.
- From the deadline on, no range is added, changed or withdrawn.
- Once anyone could have seen my range it can't change, even if the server's clock is set back.
- Calling a question off neither hides a range that was on show nor shows one that was sealed, even once its deadline passes.
- A range's low is never above its high, and both are within the question's limits.

### Questions
- A new deadline is always in the future, and a question never closes before its deadline or reopens.
- While a question has an answer, all that can be edited is its deadline, and only to a later one.
- A reading is only recorded after the deadline. If it's corrected, the earlier one stays on show.
- Nobody records or corrects a reading, calls off a question or finishes a season while they're in that season's standings, not even an admin.

### Series
- A series posts each of its days at most once, with just the terms and the deadline that its lead set, and never after it's stopped or in another season.
- A day is never posted before it's due to open, or with under an hour left. Only then is it missed, which charges nobody and doesn't lengthen the series.
- The date that a question is about never changes, and is the same in every time zone.
- A series can't be edited, and stopping it is final. Who started it and who stopped it stay on show.
- If a lead asks to call off a series' open questions as they stop it, either it's stopped and just those are called off, or nothing changes. Otherwise stopping touches no question.
- Stopping a series never changes anyone's total.
- A season can't be finished while a series has days left to post.

### Charges and standings
- I'm charged the width of my range, plus the question's multiple times the distance by which the reading missed it.
- A reading exactly on either end of my range is inside it.
- Skipping a question costs the same as the worst answer given to it.
- My total is the sum of my charges for that season's scored questions.
- The lowest total ranks first, and equal totals share a rank.
- Someone who has a range in a season stays in its standings.
- A season of 100 players and 1,830 questions can be read, answered and finished, however much people write.
- A finished season's questions, series, players and totals never change, and it shows who finished it and when.

## Other rules that a user would notice
- Figures have up to two decimals, may be negative, and are under 100,000 in size. Sums are exact.
- A late joiner, or someone who is only invited, pays a skip for each of the season's questions that they didn't answer, even one that closed before they came.
- A skip is free if nobody answered.
- Each question has a lowest and a highest figure that a range may use, which bounds what a wild answer can make a skip cost.
- Units aren't weighted. A knot, a millimeter and a hectopascal each cost one point.
- Anyone who can confirm an email address may join, until the season has 100 players. Leads then invite people.
- The multiple is a whole number from 2 to 100, which the lead picks for each question.
- A deadline can be up to a year ahead. A series' first has to be at least an hour away, too.
- A series runs for 2 to 366 days, and each question opens 1 to 7 days before its deadline. Deadlines are exactly 24 hours apart, so their local time moves when the clocks change.
- A series' date isn't tied to its deadline. The app doesn't know the station's time zone, so the lead goes by the preview.
- Days that are already due are posted as the series starts, earliest first. One with exactly an hour left is still posted.
- Any lead starts or stops a series, even one in the standings. It carries on whatever becomes of the lead who started it. One that has no days left can't be stopped.
- The confirmation for stopping a series has a box, "Also call off its open questions", which starts unticked and lists them by number and date. Ticking it asks for one reason, which each then shows with the lead and the time. If none is open there's no box, though one that's already ticked stays.
- A lead who is in the standings gets no such box, since they can't call a question off. They're told so, and can still stop the series.
- A series' open questions include any that were edited or postponed. One whose deadline has passed isn't among them, even in the moment before the server saves that it has closed.
- If one of a series' questions opens, closes or is called off while that confirmation is up, or a day is missed, the next press with the box ticked changes nothing and says why. The list is brought up to date, and the reason stays. An edit, a postponement or an answer doesn't stop the press. If the series has ended or been stopped meanwhile, the confirmation stays up, and a press says so.
- A series' question is an ordinary one once it's posted, and what's done to it affects no other day. Its date is shown wherever its title is.
- The form for a series offers the templates without "Tomorrow's". A lead may still type any title. "Ask again" offers a series' terms too, for a question with no date.
- When answering ahead, a blank or unchanged row is left alone, and a row with only one figure is refused.
- A row that I've typed in keeps my figures, and counts as changed when they differ from what's saved now. One that I haven't touched follows my other devices.
- If a changed row's question closes or is edited, or its range is changed on another device, the next press saves nothing and that row says why. The press after that leaves out a row that has closed, and saves the rest as they stand.
- On either form, figures that are put back after Back, a reload or a closed tab are still for the terms that they were typed for. If the lead has edited those, the first press saves nothing and says so. After a change of unit they're left out, and a postponement alone stops nothing.
- On a question's own form, I choose between my entry and another device's only where we've both changed it, and to different things. Withdrawing my range there clears it from the form, and keeps what I had typed and not saved.
- A reading may be outside the question's limits, since the weather doesn't keep to them.
- A question that's called off charges nobody, has no best answer, and can't be brought back. It shows who called it off and when, beside the reason. If its ranges were on show they stay, with their reasoning and every reading.
- Ranges go on show when the server saves that the question has closed, a moment after its deadline. A question that's called off in that moment stays sealed.
- A question that was called off before the app saved who did it shows only the reason.
- Every forecaster plays in the current season, from when they join or are invited. One who is disabled or made a lead drops out of it if they have no range in it. Otherwise they stay, and pay for what they skip.
- A lead who is in the standings is told that another lead has to decide, and why. They still post and edit questions, and manage people.
- A season can be finished once it has a scored question, and all its others are scored or called off. If any series have days left, the refusal names them. The next season begins at once, with everyone at 0.
- A season that was finished before the app saved who did it names nobody.
- Finishing a season, calling a question off and withdrawing a range can't be undone. So if the results, the question or the answer have changed since they were shown, the first press is stopped.
- Someone who is joining, and whose name is taken, chooses another on the same form with the same code.
- An invitation that's sent again may keep its name, or be given any that's free.
- Two people who already share a name may keep it, in any case or spacing. One who gives it up can't take it back while the other has it.
- An admin whom a start adds is called "Admin", or if that's taken, the first of "Admin 2", "Admin 3" and so on that's free.
- A name is saved with any invisible characters that force a direction, such as U+202E, but is drawn without them.
- A finished season shows people's current names.
- A player's record offers advice once they've answered five scored questions, if their misses lean one way or their hit rate is far below the best one for those multiples. Advice to go narrower takes ten.
- The first screen gives each question, and the latest result, its number and its deadline's date. For a series' question, that's labeled, and is beside the date that it's about.
- On the first screen, a series' open questions share one card, which says how many the forecaster has yet to answer. One that awaits its reading has a card of its own.
- The cost drawing on the answer form marks what its flat part costs, and at least one higher cost. Its scale grows once the range is wider than half of the limits.
- Figures can be typed as the device's language writes them, as in 30,5, and are always shown with a point.
- Times are entered and shown in the device's time zone, and a deadline is also shown in UTC.
