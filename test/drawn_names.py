#!/usr/bin/env python3
"""Measures where Chromium draws each character, since a page's text doesn't show a line that a name
has scrambled."""
import json
import sys
import tempfile

sys.dont_write_bytecode = True
from chromium import Browser
from full_season import TERMS, invite, post, sign_in, start_server, wait_for

# The text of each match, with its characters in the order that they're drawn, from left to right.
AS_DRAWN = """selector => [...document.querySelectorAll(selector)].map(line => {
  const drawn = [], texts = document.createTreeWalker(line, NodeFilter.SHOW_TEXT), range = new Range()
  while (texts.nextNode()) {
    for (const {0: character, index} of texts.currentNode.data.matchAll(/\\P{Cf}/gu)) {
      range.setStart(texts.currentNode, index)
      range.setEnd(texts.currentNode, index + character.length)
      const box = range.getBoundingClientRect()
      drawn.push({character, x: box.x + box.width / 2})
    }
  }
  return drawn.sort((a, b) => a.x - b.x).map(it => it.character).join("")
})"""


def as_drawn(browser, selector):
    return browser.evaluate(f"({AS_DRAWN})({json.dumps(selector)})")


def rename(client, name):
    client.call("account/rename", change={"was": client.call("account/my_name"), "now": name})


def play_question(lead, players, ranges, reading):
    number = post(lead, seconds_open=3)
    for player, (low, high) in zip(players, ranges):
        change = {"now": {"range": {"low": low, "high": high}, "reasoning": "A squall"}}
        player.call("forecasts/enter", number=number, terms=TERMS, change=change)
    wait_for("a deadline", lambda: lead.call("questions/one", number=number)["stage"] == "closed")
    lead.call("readings/record", number=number, seen="closed", reading=reading)
    return number


def finish_season(lead):
    lead.call("seasons/finish", seen=lead.call("standings/table")["scores"], name="Quiet season")


def check_ranges_and_winner(browser, lead, players):
    for player, name in zip(players, ["Ann\u202e", "أحمد", "Cy\u202e"]):
        rename(player, name)
    play_question(lead, players, [(30, 44), (35, 55), (12, 47)], 40)
    assert [row["tally"]["total"] for row in lead.call("standings/table")["rows"]] == [14, 20, 35]

    browser.visit(lead, "/questions/1", ".list .remark")
    lines = as_drawn(browser, ".list small")
    assert lines == ["Ann, 30 to 44 kt", "Cy, 12 to 47 kt", "أحمد"[::-1] + ", 35 to 55 kt"], lines

    finish_season(lead)
    browser.visit(lead, "/standings?season=1", ".winners")
    lines = as_drawn(browser, ".winners")
    assert lines == ["Ann won, with 14."], lines


with tempfile.TemporaryDirectory() as folder, Browser() as browser:
    server = start_server(folder)
    try:
        lead = wait_for("the server", lambda: sign_in("lead"))
        players = [invite(lead, name, folder) for name in ["ann", "bo", "cy"]]
        check_ranges_and_winner(browser, lead, players)
    finally:
        server.kill()
        server.wait()
