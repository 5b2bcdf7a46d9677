#!/usr/bin/env python3
"""Plays a large season on the built server, with everyone answering at once. After a kill and a
restart, the standings have to match totals that are worked out here."""
import http.client
import json
import os
import random
import re
import subprocess
import tempfile
import time
from concurrent.futures import ThreadPoolExecutor
from datetime import datetime, timezone

PLAYERS = 15
QUESTIONS = 200
SECONDS_OPEN = 20
PASSWORD = "a-long-password"
TERMS = {"title": "Gust", "detail": "", "unit": "kt", "lowest": 0, "highest": 120, "multiple": 10}


class Refused(Exception):
    pass


class Client:
    def __init__(self):
        self.cookie = ""

    def call(self, export, **arguments):
        connection = http.client.HTTPConnection("127.0.0.1", os.environ["PORT"], timeout=30)
        headers = {"content-type": "application/json", "cookie": self.cookie}
        connection.request("POST", f"/_calls/{export}", json.dumps(arguments, ensure_ascii=False).encode(), headers)
        reply = connection.getresponse()
        body = reply.read().decode()
        connection.close()
        if reply.status >= 300:
            raise Refused(f"{export}: {reply.status} {body}")
        self.cookie = reply.getheader("set-cookie", self.cookie).split(";")[0]
        return json.loads(body or "null")


def wait_for(what, find):
    for _ in range(600):
        if found := find():
            return found
        time.sleep(0.1)
    raise SystemExit(f"gave up waiting for {what}")


def start_server(folder):
    settings = {"DATA": f"{folder}/data", "SMTP": "log", "ADMIN_EMAIL": "lead@example.com",
                "ADMIN_PASSWORD": PASSWORD}
    with open(f"{folder}/log", "a") as log:
        return subprocess.Popen([os.environ["PROGRAM"]], env=os.environ | settings, stdout=log, stderr=log)


def sign_in(name):
    client = Client()
    try:
        client.call("account/sign_in", email=f"{name}@example.com", password=PASSWORD)
    except ConnectionError:
        return None
    return client


def invite(lead, name, folder):
    def mailed_codes():
        with open(f"{folder}/log") as log:
            return re.findall(r"/reset#([\w-]+)", log.read())

    count = len(mailed_codes())
    lead.call("people/invite", name=name, email=f"{name}@example.com", role="forecaster")
    code = wait_for("an invitation", lambda: mailed_codes()[count:])[0]
    Client().call("reset/set_password", code=code, password=PASSWORD)
    return sign_in(name)


def post(lead, seconds_open=SECONDS_OPEN):
    deadline = datetime.fromtimestamp(time.time() + seconds_open, timezone.utc).isoformat()
    return lead.call("posting/post", posting={"terms": TERMS, "deadline": deadline})


def start_series(lead, terms=TERMS):
    """Starts the longest series, which posts seven questions at once."""
    first = datetime.fromtimestamp(time.time() + 7200, timezone.utc)
    schedule = {"first_deadline": first.isoformat(), "first_date": first.date().isoformat(), "days": 366,
                "days_ahead": 7}
    return lead.call("series/start", plan={"terms": terms, "schedule": schedule})


def answer(player, number, low, high):
    change = {"now": {"range": {"low": low, "high": high}, "reasoning": "x" * 500}}
    player.call("forecasts/enter", number=number, terms=TERMS, change=change)


def play_season(lead, players):
    """Returns each player's total."""
    rng, totals, readings = random.Random(1), dict.fromkeys(players, 0), {}
    with ThreadPoolExecutor(PLAYERS) as pool:
        for _ in range(QUESTIONS):
            number, reading = post(lead), rng.randrange(20, 60)
            lows = {name: rng.randrange(15, 55) for name in players if rng.random() < 0.9}
            ranges = {name: (low, low + rng.randrange(20)) for name, low in lows.items()}
            list(pool.map(lambda name: answer(players[name], number, *ranges[name]), ranges))
            costs = {name: high - low + 10 * max(0, low - reading, reading - high)
                     for name, (low, high) in ranges.items()}
            for name in players:
                totals[name] += costs.get(name, max(costs.values()))
            readings[number] = reading

    for number, reading in readings.items():
        wait_for("a deadline", lambda: lead.call("questions/one", number=number)["stage"] == "closed")
        lead.call("readings/record", number=number, seen="closed", reading=reading)
    return totals


def check_standings(lead, totals):
    began = time.time()
    rows = lead.call("standings/table")["rows"]
    print(f"the standings took {1000 * (time.time() - began):.0f} ms")
    shown = [(row["tally"]["total"], row["player"]["name"]) for row in rows]
    assert shown == sorted((total, name) for name, total in totals.items()), shown


def main():
    with tempfile.TemporaryDirectory() as folder:
        server = start_server(folder)
        try:
            lead = wait_for("the server", lambda: sign_in("lead"))
            names = [f"player{i:02}" for i in range(PLAYERS)]
            totals = play_season(lead, {name: invite(lead, name, folder) for name in names})
            server.kill()
            server.wait()
            server = start_server(folder)
            check_standings(wait_for("the restart", lambda: sign_in("lead")), totals)
        finally:
            server.kill()
            server.wait()


if __name__ == "__main__":
    main()
