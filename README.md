# Narrowest Forecast Wins

A practice contest for weather forecasters. A lead posts a question, such as tomorrow's strongest gust, and each colleague seals a low and a high figure. At the deadline the ranges appear, stacked on a chart. Once the lead records the reading, each pays their range's width plus a multiple of any miss, and a skip pays what the worst answer did. The season's lowest total wins. NOTES.md has the rules in full, and the questions that the brief left open.

## Starting it
    ADMIN_EMAIL=you@example.com ADMIN_PASSWORD=a-long-password stet run --watch

Open http://127.0.0.1:8081, and sign in with those to post the first question. Colleagues create their own accounts, or you invite them under People, where you can also make someone a lead. Leads don't play. Admins can demote or disable each other. `stet run` prints the mail that it would send, and needs Node 22.15 or later.

## What's proved
`stet prove` shows these for every input.

- **Charges** (share/scoring.stet). An answer costs its width plus the multiple times its miss, and a reading on either end is inside. A miss always costs more than stretching the range to cover it would have. A skip costs the same as the worst answer, or 0 if there was none.
- **Ranks** (src/ranking.stet). A lower total always ranks ahead, and equal totals share a rank.
- **Hidden ranges** (src/access.stet). Apart from the rules that check each change, only one function can read a saved range. That gives it to nobody but its owner until the question has closed, and to every user while the question is closed or scored.
- **Every change to the saved data** (src/rules.stet), which is also checked as it's saved:
  - Only its owner adds, changes or withdraws a range, within the question's limits, and never from the deadline on. A lead enters none.
  - A question never closes early, reopens or is deleted. While it has an answer, it can be postponed, but its terms are fixed.
  - Only a lead posts a question. Only a lead who didn't answer it records its reading, after it has closed, or calls it off. Every reading is kept.
  - Nobody with a range in the current season is taken off its roster.
  - Only a lead finishes a season, once its questions are settled. Its questions, ranges and roster then never change.

The proofs take Stet's store, and its sign-in, on trust.

## What's only tested
- That the right ranges and readings are passed to those functions, and that the charges are added up into totals. That's compared with seasons worked out by hand, with a plain model, and with 200 questions on the built server.
- That no reply gives a sealed range away by some other route, and that visitors see nothing. Who has answered isn't secret.
- That questions close on time, and that the roster follows people's accounts.
- Races, lost replies, crashes, and a clock that's set back.
- Everything on the page, including the charts.

Run the tests with `stet test --scripts`, which needs Chromium and Python 3.

## Reading the code
Start with src/state.stet, which has the data, then src/rules.stet and src/access.stet. The other files in src/ export what the screens in site/src/ call, and share/ has what both use. After changing a saved type, run `stet accept` and commit saved/.

The page uses Stet's data tables, range slider, dialogs, menus, toasts, tooltips, relative times, avatars and icons. The charts are drawn by hand, since Stet has no part for them. The first screen's five lowest totals are a plain list and not a data table, since there's nothing to sort, and the season is picked with a plain select, since its options need no markup.

## Putting it online
Stet's pages are experimental. Deadlines go by the server's clock, so keep that right.

For a hosting service, run `stet release --verify --target x86_64-linux-gnu` and then `stet deploy docker`, which adds a Dockerfile and out/backup. Ship everything in out/, and give it these settings. `stet doc DEPLOY BACKUPS` has the rest.
- HOST=0.0.0.0 serves other machines, and PORT is 8080 by default. HOSTS lists the names that people call it by, separated by commas, such as notes.example.com or a router's nas.lan or nas.fritz.box. The server refuses any other, apart from an address or a local name such as localhost.
- STET_BEHIND_PROXY=https says that a proxy in front of it handles TLS. With no proxy, as on a local network, set it to `none`. Passwords and cookies then travel unencrypted.
- DATA is the folder that it saves in, which has to be on a disk that lasts. After the first start, set DATA_THERE=1, so that it won't start empty if that disk is missing. Back it up with `out/backup --from FOLDER --to NEW_FOLDER`, and never with cp.
- ADMIN_EMAIL and ADMIN_PASSWORD add an admin. Use an address that's yours, since its mail can reset the password. If no admin can sign in, a new address adds another.
- SMTP is the mail relay's HOST:PORT, and SMTP_LOGIN is user:password@HOST if it needs a login. MAIL_FROM is the sender's address, and SITE_URL is where a mail's links lead.
