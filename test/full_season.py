#!/usr/bin/env python3
"""Plays a large season on the built server, with everyone answering at once. After a kill and a
restart, the standings have to match totals that are worked out here."""
import random
import sys
import time
from concurrent.futures import ThreadPoolExecutor

sys.dont_write_bytecode = True
from built_server import Server, answer, post, wait_to_close

PLAYERS = 15
QUESTIONS = 200
SECONDS_OPEN = 20


def play_season(lead, players):
    """Returns each player's total."""
    rng, totals, readings = random.Random(1), dict.fromkeys(players, 0), {}
    with ThreadPoolExecutor(PLAYERS) as pool:
        for _ in range(QUESTIONS):
            number, reading = post(lead, SECONDS_OPEN), rng.randrange(20, 60)
            lows = {name: rng.randrange(15, 55) for name in players if rng.random() < 0.9}
            ranges = {name: (low, low + rng.randrange(20)) for name, low in lows.items()}
            list(pool.map(lambda name: answer(players[name], number, *ranges[name], "x" * 500), ranges))
            costs = {name: high - low + 10 * max(0, low - reading, reading - high)
                     for name, (low, high) in ranges.items()}
            for name in players:
                totals[name] += costs.get(name, max(costs.values()))
            readings[number] = reading

    for number, reading in readings.items():
        wait_to_close(lead, number)
        lead.call("readings/record", number=number, seen="closed", reading=reading)
    return totals


def check_standings(lead, totals):
    began = time.time()
    rows = lead.call("standings/table")["rows"]
    print(f"the standings took {1000 * (time.time() - began):.0f} ms")
    shown = [(row["tally"]["total"], row["player"]["name"]) for row in rows]
    assert shown == sorted((total, name) for name, total in totals.items()), shown


with Server() as server:
    names = [f"player{i:02}" for i in range(PLAYERS)]
    totals = play_season(server.lead, {name: server.invite(name) for name in names})
    server.kill()
    server.start()
    check_standings(server.lead, totals)
