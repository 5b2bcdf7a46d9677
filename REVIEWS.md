# Reviews

## 2027-01-09, at 6fdda02
I read the server and the page, and tried them in scenes and on the built server. I found no wrong charge or total, and no way to see a hidden range or change one late. The three bugs below are small.

**Tried, with nothing wrong:** stopping a series with a double click, a second change after a refusal, a hidden or offline tab, a late request and a restart; answering ahead as rows close, move or are called off, with 35 refused at once; odd ways to write a figure; deadlines as the clocks change; joining on an invited address, and inviting a taken or a higher one; bad addresses; random presses; the largest figures; and a phone's width.

### Bugs
Each starts as `gust_series()` does in src/series.tests, with questions 1 to 3 open.

**1. Answering ahead drops a typed range if it's the one that was saved before a change on another device.**
- Ann has 30 to 40 on question 1. She opens Answer ahead, and types 31 and 39 in that row, or clears it. On another device she saves 50 to 60, and the row's badge follows. She decides on 30 to 40 after all, and types that. She types 28 and 36 for question 2, and presses "Save my ranges".
- **Right:** the row differs from what's saved, so it's saved, or the press is stopped and the row says why. NOTES.md has "My range is saved just as I entered it", and "all of them or none".
- **Seen:** the footer says "1 changed", and the press says "Sealed 1 range." Question 1 keeps 50 to 60, and her figures are replaced by those with no message. If it's the only row that she typed in, the button is disabled.
- It's the same if the other device withdraws the range. Her 30 to 40 is wiped, and she's left with no answer, which is charged as a skip.

**2. After Back or a reload, figures that were typed for one question are sealed on its edited version, with no warning.**
- Ann types 30 and 40 for question 1 under Answer ahead, and goes to Standings. Admin changes its title from "Strongest gust" to "Mean wind", and its multiple from 10 to 50. Ann presses Back, and then "Save my ranges".
- **Right:** as when she stays on the screen, nothing is saved and the row says "The lead has edited this question." NOTES.md has "If a changed row's question closes or is edited, … the next press saves nothing and that row says why."
- **Seen:** her figures are put back under the new title, with no notice, and the first press seals them.
- A reload does the same, and so does the form on the question's own screen. If the unit was changed, a reload rightly leaves the figures out.

**3. Two people can have a Turkish name that differs only in case.**
- Ann renames herself "Işık", and Bo renames himself "IŞIK", which is that name in capitals.
- **Right:** Bo is refused, since NOTES.md says that case is ignored.
- **Seen:** both are accepted, and both are in the standings.

### For the owner to decide
README.md or NOTES.md allows each of these, but it could hurt someone. I tried them all.

1. **A season that grows too large stops the whole contest, with no warning.** I had 100 players answer every question with 500 characters of reasoning, and checked after each 366 questions, which is one series for a year. Past these sizes, the server refuses with a 507:

   | Reasoning | Results | Standings, first screen and Answer ahead |
   |-|-|-|
   | Chinese | loads at 732, fails at 1,098 | loads at 1,464, fails at 1,830 |
   | English | loads at 1,830, fails at 2,196 | loads at 3,660, fails at 4,026 |

   "Finish the season" is on the standings, so a lead can't get out of it from the page. A direct call did finish it, which brought the first screen back, but that season's standings still couldn't be read.
2. **Anyone with an email address can join, and set what a skip costs.** A stranger answered 120 to 120, and was disabled before the deadline. With a reading of 35, Cy's skip cost 850 in place of 15. All that a lead can do is call the whole question off.
3. **A lead who is in the standings can still sway them.** Ann, who had a range and was then made a lead, stopped the series whose later days she'd have paid for as skips. She also disabled Bo, who had a range, so he stays in the standings and can't answer.
4. **A question can be postponed past the day that it's about.** The one for March 2 was put off to March 5. Bo answered 35 to 35 on March 4, and paid 0 against Ann's 10 for a real forecast.
5. **A name can look just like a colleague's.** Beside "ann", Bo was given "ann" with a zero-width space, with a soft hyphen, and with a Cyrillic а. A name that's only a Hangul filler (U+3164), which draws nothing, is accepted too.
6. **A short series can't be called off in one press.** One of 7 days that opens 7 ahead posts them all as it starts, so it can't be stopped. With the wrong unit, that leaves the week of bad questions that the ticket set out to remove.
