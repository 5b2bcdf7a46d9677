# Narrowest Forecast Wins

This web app is a practice contest for weather forecasters. A lead posts a question, such as tomorrow's strongest gust, and each colleague seals a low and a high figure, which stay hidden until the deadline. Once the lead records the reading, each pays their range's width plus a multiple of any miss. Whoever skipped pays what the worst answer did, and the season's lowest total wins.

A lead can also start a *series*, which posts the same question every day, and forecasters can answer all that are open in one press. NOTES.md has the rules in full.

## Play a question
You need Stet, and Node 22.15 or later. Start the server in this folder:

    ADMIN_EMAIL=lead@example.com ADMIN_PASSWORD=a-long-password stet run --watch

1. Open http://127.0.0.1:8081, and sign in with that email and password.
2. Press **Post a question**, and pick the template **Tomorrow's strongest gust at the airport**. Set the deadline ten minutes ahead, and press **Post**. Then sign out, from the menu at the top right.
3. Press **Create an account**. Enter `ann@example.com`, `Ann` and `a-long-password`, and press **Join**. The server prints its mail in your terminal, so copy the code from under "Your code to join", and press **Join** again.
4. Open the question, enter a low of 30 and a high of 40, press **Seal my range**, and sign out.
5. Join in the same way as `bo@example.com`, named `Bo`. Seal 42 to 45, and sign out.
6. Once the deadline has passed, sign in as the lead and open the question, which now shows both ranges. Enter a reading of 40, and press **Record the reading**.
7. Press **Standings**. Ann is first with 10, her range's width, since a reading on either end is inside. Bo has 23, which is his width of 3 plus 10 times his miss of 2.

Anyone who can confirm an email address may join, until the season has 100 players. Under **People**, a lead can invite more, and an admin can make someone a lead or demote or disable another admin. Leads don't play.

## What's proved
`stet prove` shows these for every input. They're about the server, from the call that it gets to the reply that it gives. A season's *players* are the people in its standings.

- **The charges and totals are right.** An answer costs its width plus the multiple times its miss, and a skip costs the same as the worst answer. Each player's charge, total and rank in a reply match src/owed.stet, which works them out again from the saved data. Every range counts, the standings leave out no player, and the results and records leave out no scored question.
- **Sealed ranges stay secret.** The figures and reasoning of a range that's hidden from you make no difference to any reply or refusal about questions, ranges, series, results or seasons. Only closing a question reveals its ranges, which never happens before its deadline, and nothing hides them again.
- **Ranges can't be tampered with.** Only its owner changes a range, within the question's limits, and never from the deadline on. While a question has an answer, it can be postponed but not otherwise edited.
- **What's sent is what's saved.** A range, reading, question or series is accepted if it's valid, in time, and from an up-to-date screen of someone who may send it. It's saved just as it was sent. Several ranges are all saved, or none is.
- **Only a lead who isn't a player decides.** Nobody else records a reading, calls a question off or finishes a season, and who did so is kept. A finished season's questions, ranges and players never change.
- **A series keeps to its plan.** It posts each day at most once, as its lead set it, and never early, with under an hour left or once it's stopped. Stopping it changes nobody's total, and calls off either none of its questions or just its open ones, as the lead asked.
- **Nobody is given a name that another account has,** unless they had it already, and only a lead sets someone else's.

src/rules.stet has the rules that every change is proved to keep, and the server also checks them as it saves.

The proofs take Stet's store, sign-in and clock on trust, and say nothing of time or memory. A call that's added later needs its own proof in src/privacy.stet. Of the data that another release or a backup left, the server checks only that every range belongs to a player, and doesn't start if one doesn't.

## What's only tested
`stet test --scripts` runs the tests, and needs Chromium and Python 3.

- **The whole page is only tested.** That includes the charts, how names are drawn, and that a press sends just what you typed, for the question as you saw it.
- The tests compare the split of a total, the counts of hits and misses, and the rank history with a plain model. They also check the best answers and their cost, which result is the latest, the list of series, and the names, dates and past readings that are shown.
- They check that visitors see nothing, who may invite, disable or promote whom, and which spellings count as the same name. They also check that no call about accounts gives a range away, and that every active forecaster is a player.
- They check that questions close and days are posted on time, and try races, lost replies, crashes, a clock that's set back, large seasons and the first release's data.

## Known limits
- Anyone who joins can set what a skip costs with one wild answer. A lead can only call the whole question off.
- A lead who is in the standings can still sway them, by stopping a series or disabling a rival.
- A question can be postponed past the day that it's about, when its reading is already known.
- A series that has posted all its days can't be stopped, so its open questions have to be called off one by one.
- After an outage, a series may post a question with barely an hour left, and those who miss it pay for a skip.
- A server clock that's briefly days ahead closes questions, reveals their ranges and misses a series' days, for good.
- Whoever can read the server's data folder can read sealed ranges, even though the page says that a lead can't.
- A name can look just like a colleague's, by a Cyrillic letter or an invisible character, or can draw as nothing. "Işık" and "IŞIK" count as different too.
- A lead can't change an abusive name, even in a finished season.
- A long name makes the top bar too wide on a tablet.
- Figures that were set with the slider aren't put back after Back or a reload.
- Suppose that two tabs have different unsaved figures for one question, the one that was typed in first is closed, and the lead then edits the question. A new tab can put that one's figures back, and seal them with no warning of the edit.

## How large a season can be
These sizes are for 100 players who answer every question. Each series adds a question a day.

- **The largest season that's been played in full has 3,660 questions,** with the longest names and reasoning. Every screen loaded in Chromium in 2 s or less. slow/largest_season.py plays such a season, of 1,830 questions unless it's given another number, and is run by hand.
- **The screens' data has been seen to load at 21,960 questions,** without reasoning, in 1.4 s or less. Requests ran out of memory and got a 507 at 25,620 for the results, at 32,940 for the standings, the records and the first screen, and at 43,920 for answering ahead. Nothing is lost, but the page can't finish a season without its standings, so finish it before then.
- **One press can send 2 MB,** which is about 700 rows with the longest wording. A larger one is refused, and saves nothing.
- **The server keeps every season in memory,** which takes about 450 MB for each 1,830 questions with the longest reasoning. Once three quarters of its memory is used, it refuses new answers with a 507.

## Reading the code
Start with src/state.stet, which has the data, and then src/rules.stet and src/access.stet. Most other files in src/ export what the screens in site/src/ call, and share/ has what both use. src/owed.stet, src/privacy.stet, src/proofs/ and proofs/ are only for proofs. AGENTS.md says what to keep to when you change something.

The page uses Stet's own parts, except in five places. The charts are drawn by hand, since Stet has no part for them. The five lowest totals aren't a data table, since there's nothing to sort, and nor is a series, whose terms don't fit a row. The rows for answering ahead are one form, whose fields all have to stay on the screen. The season's picker is a plain select, since its options need no markup.

## Putting it online
Stet's pages are experimental. Deadlines go by the server's clock, so keep that right.

For a hosting service, run `stet release --verify --target x86_64-linux-gnu` and then `stet deploy docker`, which adds a Dockerfile and out/backup. Ship everything in out/, and give it these settings. `stet doc DEPLOY BACKUPS` has the rest.
- HOST=0.0.0.0 serves other machines, and PORT is 8080 by default. HOSTS lists the names that people call it by, separated by commas, such as notes.example.com or a router's nas.lan or nas.fritz.box. The server refuses any other, apart from an address or a local name such as localhost.
- STET_BEHIND_PROXY=https says that a proxy in front of it handles TLS. With no proxy, as on a local network, set it to `none`. Passwords and cookies then travel unencrypted.
- DATA is the folder that it saves in, which has to be on a disk that lasts. After the first start, set DATA_THERE=1, so that it won't start empty if that disk is missing. Back it up with `out/backup --from FOLDER --to NEW_FOLDER`, and never with cp.
- ADMIN_EMAIL and ADMIN_PASSWORD add an admin. Use an address that's yours, since its mail can reset the password. If no admin can sign in, a new address adds another.
- SMTP is the mail relay's HOST:PORT, and SMTP_LOGIN is user:password@HOST if it needs a login. MAIL_FROM is the sender's address, and SITE_URL is where a mail's links lead.
