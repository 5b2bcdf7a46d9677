# Reviews
These describe the app at the commits that they name. Five findings have since been fixed: bugs 1 and 2 of each review, and the first review's gap about a large season.

## 2027-01-09, at 6fdda02
I read the server and the page, and tried them in scenes and on the built server. I found no wrong charge or total, and no way to see a hidden range or change one late. The three bugs below are small.

**Tried, with nothing wrong:** stopping a series with a double click, a second change after a refusal, a hidden or offline tab, a late request and a restart; answering ahead as rows close, move or are called off, with 35 refused at once; odd ways to write a figure; deadlines as the clocks change; joining on an invited address, and inviting a taken or a higher one; bad addresses; random presses; the largest figures; and a phone's width.

### Bugs
Each starts as `gust_series()` does in src/series.tests, with questions 1 to 3 open.

**1. Answering ahead drops a typed range if it's the one that was saved before a change on another device.**
- Ann has 30 to 40 on question 1. She opens Answer ahead, and types 31 and 39 in that row, or clears it. On another device she saves 50 to 60, and the row's badge follows. She decides on 30 to 40 after all, and types that. She types 28 and 36 for question 2, and presses "Save my ranges".
- **Right:** the row differs from what's saved, so it's saved, or the press is stopped and the row says why. NOTES.md has "My range is saved just as I entered it", and "all of them or none".
- **Seen:** the footer says "1 changed", and the press says "Sealed 1 range." Question 1 keeps 50 to 60, and her figures are replaced by those with no message. If it's the only row that she typed in, the button is disabled.
- It's the same if the other device withdraws the range. Her 30 to 40 is wiped, and she's left with no answer, which is charged as a skip.

**2. After Back or a reload, figures that were typed for one question are sealed on its edited version, with no warning.**
- Ann types 30 and 40 for question 1 under Answer ahead, and goes to Standings. Admin changes its title from "Strongest gust" to "Mean wind", and its multiple from 10 to 50. Ann presses Back, and then "Save my ranges".
- **Right:** as when she stays on the screen, nothing is saved and the row says "The lead has edited this question." NOTES.md has "If a changed row's question closes or is edited, … the next press saves nothing and that row says why."
- **Seen:** her figures are put back under the new title, with no notice, and the first press seals them.
- A reload does the same, and so does the form on the question's own screen. If the unit was changed, a reload rightly leaves the figures out.

**3. Two people can have a Turkish name that differs only in case.**
- Ann renames herself "Işık", and Bo renames himself "IŞIK", which is that name in capitals.
- **Right:** Bo is refused, since NOTES.md says that case is ignored.
- **Seen:** both are accepted, and both are in the standings.

### For the owner to decide
README.md or NOTES.md allows each of these, but it could hurt someone. I tried them all.

1. **A season that grows too large stops the whole contest, with no warning.** I had 100 players answer every question with 500 characters of reasoning, and checked after each 366 questions, which is one series for a year. Past these sizes, the server refuses with a 507:

   | Reasoning | Results | Standings, first screen and Answer ahead |
   |-|-|-|
   | Chinese | loads at 732, fails at 1,098 | loads at 1,464, fails at 1,830 |
   | English | loads at 1,830, fails at 2,196 | loads at 3,660, fails at 4,026 |

   "Finish the season" is on the standings, so a lead can't get out of it from the page. A direct call did finish it, which brought the first screen back, but that season's standings still couldn't be read.
2. **Anyone with an email address can join, and set what a skip costs.** A stranger answered 120 to 120, and was disabled before the deadline. With a reading of 35, Cy's skip cost 850 in place of 15. All that a lead can do is call the whole question off.
3. **A lead who is in the standings can still sway them.** Ann, who had a range and was then made a lead, stopped the series whose later days she'd have paid for as skips. She also disabled Bo, who had a range, so he stays in the standings and can't answer.
4. **A question can be postponed past the day that it's about.** The one for March 2 was put off to March 5. Bo answered 35 to 35 on March 4, and paid 0 against Ann's 10 for a real forecast.
5. **A name can look just like a colleague's.** Beside "ann", Bo was given "ann" with a zero-width space, with a soft hyphen, and with a Cyrillic а. A name that's only a Hangul filler (U+3164), which draws nothing, is accepted too.
6. **A short series can't be called off in one press.** One of 7 days that opens 7 ahead posts them all as it starts, so it can't be stopped. With the wrong unit, that leaves the week of bad questions that the ticket set out to remove.

## 2027-01-09, a second look, at aa3da28
The code is the same as above, so that review's bugs and gaps still stand. I looked where it didn't, and found no wrong charge or total, no leak and no lost range. The three bugs below are small, and all on the page.

**Tried, with nothing wrong**
- **A shared computer:** signing out with figures typed, or a session that ends, and then a colleague signs in and presses Back.
- **A lead's forms:** posting and correcting a reading with a lost, late or repeated request; two leads who edit or correct at once; and a series in the year 1 or 9999.
- **Accounts:** a role that changes under an open page, two admins who demote each other at once, inviting a disabled address, an expired code, and a start with a forecaster's address as ADMIN_EMAIL.
- **Screens:** sorting, searching and paging with negative figures, changing season from page 2, markup in reasoning, and answering on Arabic, Persian, Thai and German devices.
- **The built server:** its log has no ranges, and a second server on the same data waits. It won't start on an empty or missing journal. On one that's cut short it starts without the last changes, and its log says so.
- **A rush to the deadline:** 100 players, 365 scored questions, 100 scripted first screens following changes, and an answer each second. Even on one core, each save took 0.02 s or less, and the first screen's data under 1.5 s. Some of the background refreshes ran out of time.

### Bugs
**1. A question's own form won't save until a conflict is settled, though there's none.** Start as `gust_series()` does in src/series.tests. Ann has 30 to 40 on question 1, and has its screen open.
- She types some reasoning, thinks better of it, and withdraws her range. She then types 32 and 42, and presses "Seal my range".
  - **Right:** it's sealed. The only change was her own, on this form, and it is if she has typed nothing before withdrawing.
  - **Seen:** "That wasn't saved, because this has changed since you opened it", and the same on a second press. She has no range until she picks "Keep mine" and presses again. "Use theirs" wipes what she typed.
- Or she types only some reasoning, changes her high to 45 in another tab, comes back, and presses "Save changes".
  - **Right:** the press is stopped once at most. She hasn't touched High here, and it already shows 45.
  - **Seen:** beside 45, it says "This changed to “45.00” while you were editing", and asks whether to keep hers or theirs. Three presses saved nothing, since she has to choose between 45 and 45.00 first.

**2. A name in a right-to-left script scrambles the figures after it.** These show only in a browser, and not in a scene's text.
- Bo is called "أحمد", and answers 35 to 55 with some reasoning. Open the question once it's scored.
  - **Right:** under "What they were thinking", his name and then "35 to 55 kt".
  - **Seen:** his name is drawn in the middle of the range, with "35" on its left and "to 55 kt" on its right.
- A name that ends in the invisible U+202E is accepted, and reverses the rest of its line for everyone. Cy's 12 to 47 is drawn as "Cytk 74 ot 21 ,". Ann's win with 14 is announced as "Ann.41 htiw ,now". The chart and the standings' table are still right.

**3. A long name breaks the top bar on a tablet.**
- A lead is called "Maria de los Angeles Fernandez Rodriguez", and opens Standings in a window that's 820 pixels wide.
- **Right:** the bar fits, as it does at 768 and 1,024.
- **Seen:** the name runs off the right edge, so the page is wider than the window, and the app's name wraps to three lines and is cut off.

### For the owner to decide
README.md or NOTES.md allows each of these. I tried them all.

1. **Nobody can change an abusive name.** After season 1 was finished, Cy renamed himself and was disabled. That season's standings keep the new name, and a lead has no way to set it or take him out. Anyone can join, so a stranger can do this with one answer.
2. **An outage can charge people for a question that they had barely an hour to see.** The server came back at 22:55 on March 4, and posted the question that closed at midnight, which should have been open for three days. Bo answered well and Cy badly. Ann wasn't looking, and paid 210 against Bo's 10. All that a lead can do is call it off.
3. **A clock that's wrong for two minutes ends a series for good.** I set it ten days ahead, and then back. All three open questions closed, Bo could read Ann's range, and the series' last two days were missed. Nothing reopens, so the lead has to call each question off and start again.
4. **A lead who runs the server can read sealed answers.** A plain text search of the data folder found the reasoning on an open question. README.md says so, but the page says "Not even a lead can see them", and the first admin is whoever starts the server.
