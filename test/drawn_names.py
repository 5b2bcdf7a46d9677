#!/usr/bin/env python3
"""Measures where Chromium draws each character, since a page's text doesn't show a line that a name
has scrambled."""
import json
import random
import sys

sys.dont_write_bytecode = True
from built_server import Server, answer, call_off, post, rename, start_series, wait_to_close
from chromium import Browser

# The text of each match, with its characters in the order that they're drawn, from left to right.
AS_DRAWN = """selector => [...document.querySelectorAll(selector)].map(line => {
  const drawn = [], texts = document.createTreeWalker(line, NodeFilter.SHOW_TEXT), range = new Range()
  while (texts.nextNode()) {
    for (const {0: character, index} of texts.currentNode.data.matchAll(/\\P{Cf}/gu)) {
      range.setStart(texts.currentNode, index)
      range.setEnd(texts.currentNode, index + character.length)
      const box = range.getBoundingClientRect()
      drawn.push({character, x: box.x + box.width / 2})
    }
  }
  return drawn.sort((a, b) => a.x - b.x).map(it => it.character).join("")
})"""

# The text of each paragraph that's drawn out of order. `alphabets` has the letters of each name.
# Each name, and each other character, has to be wholly to the right of the one before it on its
# line. Within a name, Hebrew has to run from right to left.
OUT_OF_ORDER = """alphabets => {
  const paragraphs = new Map(), texts = document.createTreeWalker(document.body, NodeFilter.SHOW_TEXT)
  const range = new Range(), faults = new Set(), isHebrew = it => /\\p{sc=Hebrew}/u.test(it.character)
  while (texts.nextNode()) {
    let block = texts.currentNode.parentElement
    while (getComputedStyle(block).display == "inline") block = block.parentElement
    if (!paragraphs.has(block)) paragraphs.set(block, [])
    for (const {0: character, index} of texts.currentNode.data.matchAll(/[^\\p{C}\\p{Z}]/gu)) {
      range.setStart(texts.currentNode, index)
      range.setEnd(texts.currentNode, index + character.length)
      const box = range.getBoundingClientRect(), owner = alphabets.findIndex(it => it.includes(character))
      if (box.width > 0) paragraphs.get(block).push({character, box, owner, x: box.x + box.width / 2})
    }
  }
  for (const [block, drawn] of paragraphs) {
    drawn.forEach((later, i) => drawn.slice(0, i).forEach(earlier => {
      if (later.box.top >= earlier.box.bottom - 4) return
      const isOneName = later.owner >= 0 && later.owner == earlier.owner
      if (isOneName ? isHebrew(earlier) && isHebrew(later) && later.x > earlier.x : later.x < earlier.x) {
        faults.add(block.textContent)
      }
    }))
  }
  return [...faults]
}"""

# Each person has two Greek letters, two Hebrew ones and an Arabic digit, which nothing else uses.
ALPHABETS = ["αβאב١", "γδגד٢", "εζהו٣", "ηθזח٤"]

# Every character that sets a direction, and every one that ends a paragraph.
CONTROLS = "\u200e\u200f\u061c\u202a\u202b\u202c\u202d\u202e\u2066\u2067\u2068\u2069\n\r\x1c\x1d\x1e\x85\u2029"


def as_drawn(browser, selector):
    return browser.evaluate(f"({AS_DRAWN})({json.dumps(selector)})")


def play_question(lead, players, ranges, reading):
    number = post(lead, seconds_open=3)
    for player, (low, high) in zip(players, ranges):
        answer(player, number, low, high, "A squall")
    wait_to_close(lead, number)
    lead.call("readings/record", number=number, seen="closed", reading=reading)
    return number


def finish_season(lead):
    lead.call("seasons/finish", seen=lead.call("standings/table")["scores"], name="Quiet season")


def check_ranges_and_winner(browser, lead, players):
    for player, name in zip(players, ["Ann\u202e", "أحمد", "Cy\u202e"]):
        rename(player, name)
    play_question(lead, players, [(30, 44), (35, 55), (12, 47)], 40)
    assert [row["tally"]["total"] for row in lead.call("standings/table")["rows"]] == [14, 20, 35]

    browser.visit(lead, "/questions/1", ".list .remark")
    lines = as_drawn(browser, ".list small")
    assert lines == ["Ann, 30 to 44 kt", "Cy, 12 to 47 kt", "أحمد"[::-1] + ", 35 to 55 kt"], lines

    finish_season(lead)
    browser.visit(lead, "/standings?season=1", ".winners")
    lines = as_drawn(browser, ".winners")
    assert lines == ["Ann won, with 14."], lines


def name_patterns():
    """In each, {0} to {4} stand for the letters of a person's alphabet."""
    yield from ["{2}{3}", "{0}{1} {2}{3} {4}", "{4}", "{0}\u202e", "{0}\u2067", "{0}\u2069\u202e", "{0}\u2029\u202e{1}"]
    rng = random.Random(1)
    for _ in range(4):
        yield "{0}" + "".join(rng.sample(CONTROLS, len(CONTROLS))) + "{2}{3}"


def check_every_screen(browser, lead, players):
    """Everyone ties, so that their names are listed together, and the lead signs all that can be signed."""
    for _ in range(2):
        scored = play_question(lead, players, [(30, 40)] * 3, 35)
    called_off = play_question(lead, players, [(30, 40)] * 3, 35)
    call_off(lead, called_off)
    finish_season(lead)
    play_question(lead, players, [(30, 40)] * 3, 35)
    still_open = post(lead, seconds_open=3600)
    lead.call("series/stop", number=start_series(lead))

    reader = players[0]
    own_id = next(row["player"]["id"] for row in reader.call("standings/table")["rows"] if row["player"]["is_you"])
    paths = ["/", f"/questions/{scored}", f"/questions/{called_off}", f"/questions/{still_open}", "/series",
             "/results?season=2", "/standings?season=2", f"/standings/{own_id}"]
    for pattern in name_patterns():
        for person, alphabet in zip([lead] + players, ALPHABETS):
            rename(person, pattern.format(*alphabet))
        for viewer, path in [(reader, path) for path in paths] + [(lead, "/people")]:
            browser.visit(viewer, path, "main h1")
            faults = browser.evaluate(f"({OUT_OF_ORDER})({json.dumps(ALPHABETS)})")
            assert not faults, ascii((pattern, path, faults))


with Server() as server, Browser() as browser:
    players = [server.invite(name) for name in ["ann", "bo", "cy"]]
    check_ranges_and_winner(browser, server.lead, players)
    check_every_screen(browser, server.lead, players)
