# Notes

## Open questions
The brief and the tickets don't settle these. Each says what the app does for now.

- **May a name be taken again while a finished season lists its withdrawn invitation?** It may, since withdrawing frees the name. So that season can list someone who never played under a name that a colleague now has. The alternative is to mark them there as withdrawn.
- **May an admin who is in the standings appoint the lead who decides?** They may, since they still manage people. So they could invite a second address of their own as a lead. Its name is shown on each reading and call-off, but nobody's is on finishing a season. The alternative is that they give out no roles until the next season.

## Rules that must always hold

### Who may see and do what
- A **visitor** sees nothing of the contest.
- A **forecaster** sees every question, who has answered it, the results and the standings. They enter, change and withdraw their own ranges, and nobody else's.
- A **lead** sees the same, and doesn't play, so enters no ranges. Only a lead posts or edits a question, records a reading, calls a question off or finishes a season. A lead also invites and disables forecasters. Nobody else sets another person's name, or adds a player to a full season.
- An **admin** is a lead who also gives out roles.

### Names
- Nobody can choose a name that another account has, even one that's disabled or only invited. Case, spaces at the ends and repeated spaces are ignored.
- A visitor can't test whether a name is taken. Someone who is joining is only told once they've given the mailed code.

### Ranges
- Until the deadline, nobody else can see my range or my reasoning, not even a lead or an admin.
- My range is saved just as I entered it, and is gone if I withdraw it.
- From the deadline on, no range is added, changed or withdrawn.
- Once anyone could have seen my range it can't change, even if the server's clock is set back.
- Calling a question off neither hides a range that was on show nor shows one that was sealed, even once its deadline passes.
- A range's low is never above its high, and both are within the question's limits.

### Questions
- A new deadline is always in the future, and a question never closes before its deadline or reopens.
- While a question has an answer, all that can be edited is its deadline, and only to a later one.
- A reading is only recorded after the deadline. If it's corrected, the earlier one stays on show.
- Nobody records or corrects a reading, calls off a question or finishes a season while they're in that season's standings, not even an admin.

### Charges and standings
- I'm charged the width of my range, plus the question's multiple times the distance by which the reading missed it.
- A reading exactly on either end of my range is inside it.
- Skipping a question costs the same as the worst answer given to it.
- My total is the sum of my charges for that season's scored questions.
- The lowest total ranks first, and equal totals share a rank.
- Someone who has a range in a season stays in its standings.
- A finished season's questions, players and totals never change.

## Other rules that a user would notice
- Figures have up to two decimals, may be negative, and are under 100,000 in size. Sums are exact.
- A late joiner, or someone who is only invited, pays a skip for each of the season's questions that they didn't answer, even one that closed before they came.
- A skip is free if nobody answered.
- Each question has a lowest and a highest figure that a range may use, which bounds what a wild answer can make a skip cost.
- Units aren't weighted. A knot, a millimeter and a hectopascal each cost one point.
- Anyone who can confirm an email address may join, until the season has 100 players. Leads then invite people.
- The multiple is a whole number from 2 to 100, which the lead picks for each question.
- A deadline can be up to a year ahead.
- A reading may be outside the question's limits, since the weather doesn't keep to them.
- A question that's called off charges nobody, has no best answer, and can't be brought back. It shows who called it off and when, beside the reason. If its ranges were on show they stay, with their reasoning and every reading.
- Ranges go on show when the server saves that the question has closed, a moment after its deadline. A question that's called off in that moment stays sealed.
- A question that was called off before the app saved who did it shows only the reason.
- Every forecaster plays in the current season, from when they join or are invited. One who is disabled or made a lead drops out of it if they have no range in it. Otherwise they stay, and pay for what they skip.
- A lead who is in the standings is told that another lead has to decide, and why. They still post and edit questions, and manage people.
- A season can be finished once it has a scored question, and all its others are scored or called off. The next begins at once, with everyone at 0.
- Finishing a season, calling a question off and withdrawing a range can't be undone. So if the results, the question or the answer have changed since they were shown, the first press is stopped.
- Someone who is joining, and whose name is taken, chooses another on the same form with the same code.
- A withdrawn invitation frees its name. One that's sent again may keep its name, or be given any that's free.
- Two people who already share a name may keep it, in any case or spacing. One who gives it up can't take it back while the other has it.
- An admin whom a start adds is called "Admin", or if that's taken, the first of "Admin 2", "Admin 3" and so on that's free.
- A finished season shows people's current names.
- A player's record offers advice once they've answered five scored questions, if their misses lean one way or their hit rate is far below the best one for those multiples. Advice to go narrower takes ten.
- The first screen gives each question, and the latest result, its number and its deadline's date.
- The cost drawing on the answer form marks what its flat part costs, and at least one higher cost. Its scale grows once the range is wider than half of the limits.
- Figures can be typed as the device's language writes them, as in 30,5, and are always shown with a point.
- Times are entered and shown in the device's time zone, and a deadline is also shown in UTC.
