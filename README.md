# Narrowest Forecast Wins

A practice contest for weather forecasters. A lead posts a question, such as tomorrow's strongest gust, and each colleague seals a low and a high figure. At the deadline the ranges appear, stacked on a chart. Once the lead records the reading, each pays their range's width plus a multiple of any miss, and a skip pays what the worst answer did. The season's lowest total wins. A lead can also start a series, which posts the same question for each day, up to a week early, and forecasters can answer every open question in one press. A series that was badly put can have its open questions called off as it's stopped. NOTES.md has the rules in full.

## Starting it
    ADMIN_EMAIL=you@example.com ADMIN_PASSWORD=a-long-password stet run --watch

Open http://127.0.0.1:8081, and sign in with those to post the first question. Colleagues create their own accounts, or you invite them under People, where you can also make someone a lead. Leads don't play, and a player who is made one decides nothing while they're still in the standings. Admins can demote or disable each other. Nobody can choose a name that another account has, ignoring case and extra spaces. Letters that merely look alike, such as a Latin A and a Cyrillic А, count as different, and so do names that differ by an invisible character. `stet run` prints the mail that it would send, and needs Node 22.15 or later.

## What's proved
`stet prove` shows these for every input. They're about the server, from the call that it gets to the reply that it gives. **The page is only tested,** including that it sends what you typed, and says truly what was on your screen. REVIEWS.md lists the bugs that were found there.

A season's *players* are the people in its standings. A question's *terms* are its wording, unit, limits and multiple.

- **Charges** (share/scoring.stet). An answer costs its width plus the multiple times its miss, and a reading on either end is inside. A miss always costs more than stretching the range to cover it would have. A skip costs the same as the worst answer, or 0 if there was none.
- **What people are told that they owe.** The replies match src/owed.stet, which works it out again from the saved data.
  - A question's own screen, and the latest result, list each player once. Once its ranges are revealed, each player is shown with their own, and while it's scored, with their own charge.
  - On a question's own screen, each range comes with its own reasoning, and you get yours while it's open too. The first screen gets every question that's open or awaits a reading, with your own range and how many have answered.
  - The standings list each player once. A total is the sum of that player's charges for that season's scored questions. The lowest total ranks first and is listed first, and equal totals share a rank.
  - A player's record has that same total and rank, and their range and charge for each scored question.
  - The results have each scored question, with its reading and your own charge. They have none that's open, awaits a reading or is from another season.
- **Hidden ranges** (src/access.stet, src/privacy.stet).
  - You can read your own range at any time, and anyone else's only once the question has closed. Just one function can open a saved range, apart from the rules that check each change.
  - The figures and the reasoning of a range that's hidden from you make no difference to any reply or refusal that you get, or to what else is saved. That's proved of every call about questions, ranges, series, results, standings and seasons.
  - The calls about accounts can't open a range. That none of them checks a guess at one is only tested.
- **What the server is sent is what it saves.**
  - An accepted range, reading or question is saved just as it was sent, and no other is touched. A withdrawn range is gone.
  - Each of those calls is accepted if it's valid, in time, from someone who may make it and from a screen that's up to date. So is calling a question off, or finishing a season.
  - Calling a question off is refused if the screen had an older version of it. So is finishing a season with older readings, or withdrawing a range that has changed.
- **Saving several ranges** (src/forecasts.stet). All are saved, each with the reasoning that it had, or else nothing changes. No other range is touched. They're accepted just if each would be by itself, and no question comes twice.
- **Starting and stopping a series** (src/series.stet). A lead's series is accepted just if its first deadline is from an hour to a year away. It's saved as it was sent, and each day that's already due is posted with it. Any lead can stop one that has days left. That alone touches no question or range, and changes nobody's total.
- **Calling off a series' open questions as it's stopped** (src/series.stet). Either the series is stopped and just its own open questions are called off, each with the reason, the lead and the time, or nothing changes. Their ranges stay hidden, and nobody's total changes. It's accepted just if the lead isn't a player, the series has days left, and the screen had its open questions and its days left right.
- **Every change to the saved data** (src/rules.stet), which is also checked as it's saved:
  - Only its owner adds, changes or withdraws a range, within the question's limits, and never from the deadline on. A lead enters none.
  - A question never closes before its deadline, reopens or is deleted. While it has an answer, it can be postponed, but its terms are fixed.
  - Only a lead edits a question, or posts one that isn't a day of a series.
  - Only a lead who isn't a player records a reading or calls a question off, and a reading waits until the question has closed. Every reading is kept, and so is who called it off and when.
  - A series posts each of its days at most once, with just the terms, the deadline and the date that its lead set. It never posts before the day opens, with under an hour left, once it's stopped or in another season. It misses a day only if under an hour is left. The date that a question is about never changes.
  - Only a lead starts or stops a series, and who did so and when is kept. Nobody edits, removes or restarts one.
  - Only closing a question reveals its ranges, and nothing hides them again. So after it's called off, everyone can see just the ranges and the reasoning that they could before.
  - Everyone who has a range in a season is one of its players, so no range goes uncharged or is missed as the worst. That every other forecaster is a player too, and so pays for their skips, is only tested.
  - Only a lead who isn't a player finishes a season, once each question is scored or called off and no series has days left. Who did so and when is kept. Its questions, series, ranges and players then never change.
  - Nobody is given a name that another account has, even a disabled or invited one, unless they had it already. Which spellings count as the same name is only tested, and REVIEWS.md has some that get through.
  - Only a lead sets someone else's name. Once a season has 100 players, nobody joins it by themselves unless they have a range in it.

### Where the proofs stop
- They take Stet's store and sign-in on trust, and that each call is given its real caller and the right time.
- They say what a call answers if it finishes, and nothing of its time or memory. One that panics saves nothing and gets a 500. "How large a season can be" says where memory runs out.
- Who has answered isn't secret, and whoever can read the server's data folder can see every range.
- They don't cover a call that's added later. It could reach a hidden range through one that may read ranges, so it needs its own proof in src/privacy.stet.
- They cover the changes that this build makes, and none may skip them. Of the data that another release or a backup left, the server checks just that every range belongs to a player, and doesn't start if one doesn't.

## What's only tested
- How a total is split into width, misses and skips, the counts of hits and misses, and the rank history. Those and the totals are compared with seasons worked out by hand and with a plain model, and the totals with 200 questions on the built server.
- Who did best on each question, which result is the latest, that a record and the results list no question twice, the list of a question's readings, who is shown to have called it off or finished a season, the dates in the results and the records, and the names beside the figures.
- What the list of series says, that a refusal to finish names the series, and which row a refused press is blamed on.
- That no route at all gives a hidden range away. A scored season is played twice with a different secret, on a question that stays open, is called off, or is called off and then passes its deadline.
- That a free name is accepted on each form, that a refused invitation sends no mail, and that a visitor can't test names.
- That visitors see nothing, that only leads see email addresses, and who may invite, disable or promote whom.
- That the jobs which close a question and post a series' next day run on time, and catch up earliest first after downtime, and that the roster follows people's accounts.
- That each rule in src/rules.stet refuses a change that breaks it.
- That data from the first release opens, with its equal names and its call-offs as they were. test/data/ has a small sample.
- Races, lost replies, crashes, and a clock that's set back.
- Everything on the page, including the charts, that it tells the server truly what was on the screen, and that the confirmation for stopping a series updates its list and keeps the reason.
- That a press on either form saves just the figures that were typed, for the terms that they were typed for, or says why not, and that a conflict is raised only where there is one. src/typing.tests draws sequences of typing, other devices' saves, edits, Back and reloads. The page keeps those terms in the browser's storage, beside the figures, until they're saved or their owner signs out.
- That no name changes the order of what's around it. test/drawn_names.py measures each screen in Chromium.
- That a large season fits in a request's memory, at every stage, with everything that people write at its longest.

Run the tests with `stet test --scripts`, which needs Chromium and Python 3.

## How large a season can be
A screen's work grows with players times questions, and each series adds a question a day. These sizes are all for 100 players who answer every question.

- **The largest season that's been played in full has 3,660 questions,** which is ten series for a year, with the longest names and reasoning. Every screen loaded in Chromium in 2 s or less, even with 99 players tied on each question. One press then answered twenty more series, and once those were called off the season was finished. slow/largest_season.py does that, and is run by hand. It plays 1,830 questions unless it's given another number.
- **The largest whose screens' data has been seen to load has 21,960,** in 1.4 s or less. That had the longest names and terms, but no reasoning, which those screens don't hold.
- **Past that, a request runs out of memory and is refused with a 507.** The results were at 25,620 questions, the standings, the records and so the first screen at 32,940, and answering ahead at 43,920. Nothing is lost, but a season can't be finished from the page without its standings, so finish it before then.
- **One press can send 2 MB,** which is about 700 rows if their questions have the longest wording. A larger one is refused as too large and saves nothing. Answering ahead still loads and saves with 1,830 questions open.
- **The server keeps every season in memory.** With the longest reasoning that's about 450 MB for each 1,830 questions. Once three quarters of its memory is used, it refuses new answers with a 507.

## Reading the code
Start with src/state.stet, which has the data, then src/rules.stet and src/access.stet. src/rounds.stet has the ranges and charges that a season is added up from. The other files in src/ export what the screens in site/src/ call, and share/ has what both use. src/owed.stet, src/privacy.stet and src/proofs/ are only for proofs, and proofs/found/ keeps those that took a long search. After changing a saved type, run `stet accept` and commit saved/.

The page uses Stet's data tables, range slider, dialogs, menus, toasts, tooltips, relative times, avatars and icons. The charts are drawn by hand, since Stet has no part for them. The first screen's five lowest totals are a plain list and not a data table, since there's nothing to sort, and the season is picked with a plain select, since its options need no markup. The rows for answering ahead aren't a data table or its grid either, since they're one form in a fixed order, whose fields all have to stay on the screen until one press saves them. A series has a card, since its terms and its missed days don't fit a row.

## Putting it online
Stet's pages are experimental. Deadlines go by the server's clock, so keep that right.

For a hosting service, run `stet release --verify --target x86_64-linux-gnu` and then `stet deploy docker`, which adds a Dockerfile and out/backup. Ship everything in out/, and give it these settings. `stet doc DEPLOY BACKUPS` has the rest.
- HOST=0.0.0.0 serves other machines, and PORT is 8080 by default. HOSTS lists the names that people call it by, separated by commas, such as notes.example.com or a router's nas.lan or nas.fritz.box. The server refuses any other, apart from an address or a local name such as localhost.
- STET_BEHIND_PROXY=https says that a proxy in front of it handles TLS. With no proxy, as on a local network, set it to `none`. Passwords and cookies then travel unencrypted.
- DATA is the folder that it saves in, which has to be on a disk that lasts. After the first start, set DATA_THERE=1, so that it won't start empty if that disk is missing. Back it up with `out/backup --from FOLDER --to NEW_FOLDER`, and never with cp.
- ADMIN_EMAIL and ADMIN_PASSWORD add an admin. Use an address that's yours, since its mail can reset the password. If no admin can sign in, a new address adds another.
- SMTP is the mail relay's HOST:PORT, and SMTP_LOGIN is user:password@HOST if it needs a login. MAIL_FROM is the sender's address, and SITE_URL is where a mail's links lead.
