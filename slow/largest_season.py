#!/usr/bin/env python3
"""Plays the largest season that people can make without a lead's help: a full roster for a year,
with the longest names and reasoning. Every screen's data then has to load, and one press has to answer
twenty of the longest series, which are then stopped and called off. It takes two minutes.

    stet build && PROGRAM=tmp/main PORT=8090 slow/largest_season.py
"""
import sys
import tempfile
import time
from concurrent.futures import ThreadPoolExecutor
from pathlib import Path

sys.dont_write_bytecode = True
sys.path.insert(0, str(Path(__file__).parent.parent / "test"))
from full_season import TERMS, invite, post, sign_in, start_series, start_server, wait_for

PLAYERS = 100  # full_season, in share/joining.stet
QUESTIONS = 365
SERIES = 20
SECONDS_OPEN = 60
WIDEST = "🌀"  # four bytes


def answer_all(player, name, numbers):
    own_ending = "".join(chr(ord(WIDEST) + int(digit)) for digit in name[-3:])
    player.call("account/rename", change={"was": name, "now": WIDEST * 97 + own_ending})
    change = {"now": {"range": {"low": 30, "high": 40}, "reasoning": WIDEST * 500}}
    for number in numbers:
        player.call("forecasts/enter", number=number, terms=TERMS, change=change)


def timed(client, export, **arguments):
    began = time.time()
    reply = client.call(export, **arguments)
    print(f"{export} took {1000 * (time.time() - began):.0f} ms")
    return reply


def answer_series(lead, players):
    terms = TERMS | {"title": WIDEST * 120, "detail": WIDEST * 500, "unit": WIDEST * 12}
    for _ in range(SERIES):
        start_series(lead, terms)
    assert len(timed(lead, "series/list")["series"]) == SERIES

    numbers = range(QUESTIONS + 1, QUESTIONS + 1 + 7 * SERIES)
    changes = [{"number": number, "terms": terms, "range": {"low": 30, "high": 40}} for number in numbers]
    for player in players[1:]:
        player.call("forecasts/enter_several", changes=changes)
    timed(players[0], "forecasts/enter_several", changes=changes)
    sheets = timed(players[0], "questions/board")["under_way"]
    assert sum(entry["has_answered"] for sheet in sheets for entry in sheet["entries"]) == PLAYERS * len(numbers)


def scrap_series(lead):
    for series in timed(lead, "series/list")["series"]:
        assert len(series["open"]) == 7
        seen = {part: series[part] for part in ("open", "days_left")}
        timed(lead, "series/stop_and_call_off", number=series["number"], seen=seen, reason=WIDEST * 200)
    assert not timed(lead, "questions/board")["under_way"]


with tempfile.TemporaryDirectory() as folder:
    server = start_server(folder)
    try:
        lead = wait_for("the server", lambda: sign_in("lead"))
        names = [f"player{i:03}" for i in range(PLAYERS)]
        players = [invite(lead, name, folder) for name in names]
        numbers = [post(lead, SECONDS_OPEN) for _ in range(QUESTIONS)]
        with ThreadPoolExecutor(20) as pool:
            list(pool.map(answer_all, players, names, [numbers] * PLAYERS))

        for number in numbers:
            wait_for("a deadline", lambda: lead.call("questions/one", number=number)["stage"] == "closed")
            lead.call("readings/record", number=number, seen="closed", reading=35)

        reader = players[0]
        rows = timed(reader, "standings/table")["rows"]
        assert [row["tally"]["total"] for row in rows] == [10 * QUESTIONS] * PLAYERS
        assert timed(reader, "questions/board")["latest_result"]["number"] == QUESTIONS
        assert len(timed(reader, "results/list")["lines"]) == QUESTIONS
        record = timed(reader, "records/of_player", player_id=rows[0]["player"]["id"])
        assert len(record["lines"]) == QUESTIONS
        answer_series(lead, players)
        scrap_series(lead)
        assert timed(reader, "standings/table")["rows"] == rows
    finally:
        server.kill()
        server.wait()
