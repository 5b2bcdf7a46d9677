#!/usr/bin/env python3
"""Plays five series' worth of questions for a year, with a full roster and the longest names and
reasoning. Every screen then has to load, in Chromium too, one press has to answer twenty more of the
longest series, and once those are called off the season has to be finished. It takes five minutes.

    stet build && PROGRAM=tmp/main PORT=8090 slow/largest_season.py [QUESTIONS]
"""
import sys
import time
from concurrent.futures import ThreadPoolExecutor
from pathlib import Path

sys.dont_write_bytecode = True
sys.path.insert(0, str(Path(__file__).parent.parent / "test"))
from built_server import TERMS, Server, answer, post, rename, start_series, wait_to_close
from chromium import Browser

PLAYERS = 100  # full_season, in share/joining.stet
QUESTIONS = int(sys.argv[1]) if sys.argv[1:] else 1830
BATCH = 183  # how many are posted and answered at a time
SERIES = 20
SECONDS_OPEN = 60
WIDEST = "🌀"  # four bytes


def answer_all(player, given, numbers):
    for number in numbers:
        answer(player, number, *given, WIDEST * 500)


def timed(client, export, **arguments):
    began = time.time()
    reply = client.call(export, **arguments)
    print(f"{export} took {1000 * (time.time() - began):.0f} ms")
    return reply


def answer_series(lead, players):
    terms = TERMS | {"title": WIDEST * 120, "detail": WIDEST * 500, "unit": WIDEST * 12}
    for _ in range(SERIES):
        start_series(lead, terms)
    assert len(timed(lead, "series_list/all")["series"]) == SERIES

    numbers = range(QUESTIONS + 1, QUESTIONS + 1 + 7 * SERIES)
    changes = [{"number": number, "terms": terms, "range": {"low": 30, "high": 40}} for number in numbers]
    for player in players[1:]:
        player.call("forecasts/enter_several", changes=changes)
    timed(players[0], "forecasts/enter_several", changes=changes)
    cards = timed(players[0], "home/board")["under_way"]
    assert [card["turnout"]["answered"] for card in cards] == [PLAYERS] * len(numbers)


def call_off_series(lead):
    for series in timed(lead, "series_list/all")["series"]:
        assert len(series["open"]) == 7
        seen = {part: series[part] for part in ("open", "days_left")}
        timed(lead, "series/stop_and_call_off", number=series["number"], seen=seen, reason=WIDEST * 200)
    assert not timed(lead, "home/board")["under_way"]


def play(server):
    """Returns the players, once each question has been answered and has closed. The first has the narrowest ranges."""
    lead = server.lead
    names = [f"player{i:03}" for i in range(PLAYERS)]
    players = [server.invite(name) for name in names]
    for player, name in zip(players, names):
        own_ending = "".join(chr(ord(WIDEST) + int(digit)) for digit in name[-3:])
        rename(player, WIDEST * 97 + own_ending)

    ranges = [(33, 37)] + [(30, 40)] * (PLAYERS - 1)
    with ThreadPoolExecutor(20) as pool:
        for done in range(0, QUESTIONS, BATCH):
            numbers = [post(lead, SECONDS_OPEN) for _ in range(min(BATCH, QUESTIONS - done))]
            list(pool.map(answer_all, players, ranges, [numbers] * PLAYERS))

    time.sleep(SECONDS_OPEN)
    wait_to_close(lead, QUESTIONS)
    return players


def record_all(lead, seen, reading):
    for number in range(1, QUESTIONS + 1):
        lead.call("readings/record", number=number, seen=seen, reading=reading)


def look(browser, client, path, selector):
    began = time.time()
    browser.visit(client, path, selector)
    print(f"{path} was drawn in {1000 * (time.time() - began):.0f} ms")


def check_screens(browser, reader, totals, season=1):
    """`totals` has each player's rank and total, from first to last."""
    rows = timed(reader, "standings/table", number=season)["rows"]
    assert [(row["rank"], row["tally"]["total"]) for row in rows] == totals
    lines = timed(reader, "results/list", season_number=season)["lines"]
    assert sum("reading" in line for line in lines) == QUESTIONS
    first_id = rows[0]["player"]["id"]
    assert len(timed(reader, "records/of_player", player_id=first_id, season_number=season)["lines"]) == QUESTIONS
    entries = timed(reader, "questions/one", number=1)["entries"]
    assert [entry["answer"]["reasoning"] for entry in entries] == [WIDEST * 500] * PLAYERS

    look(browser, reader, "/", ".with-aside")
    look(browser, reader, f"/standings?season={season}", ".standings tbody tr")
    look(browser, reader, f"/results?season={season}", "tbody a")
    look(browser, reader, f"/standings/{first_id}?season={season}", "tbody a")
    look(browser, reader, "/questions/1", ".list .remark")


def check_season(browser, lead, players):
    reader = players[0]
    assert len(timed(reader, "home/board")["under_way"]) == QUESTIONS
    look(browser, lead, "/", ".question-card")

    # All but one tie for the best answer to every question, until the readings are corrected.
    record_all(lead, "closed", 30)
    check_screens(browser, reader, [(1, 10 * QUESTIONS)] * (PLAYERS - 1) + [(PLAYERS, 34 * QUESTIONS)])
    record_all(lead, {"scored": 30}, 35)
    totals = [(1, 4 * QUESTIONS)] + [(2, 10 * QUESTIONS)] * (PLAYERS - 1)
    check_screens(browser, reader, totals)
    assert timed(reader, "home/board")["latest_result"]["card"]["number"] == QUESTIONS

    answer_series(lead, players)
    look(browser, reader, "/answer", ".answer-row")
    call_off_series(lead)
    look(browser, lead, "/standings", "main header button")
    timed(lead, "seasons/finish", seen=lead.call("standings/table")["scores"], name="The longest")
    check_screens(browser, reader, totals)


with Server() as server, Browser() as browser:
    check_season(browser, server.lead, play(server))
