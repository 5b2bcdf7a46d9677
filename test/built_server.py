"""Runs the built server for a script, and makes the calls that several scripts need."""
import http.client
import json
import os
import re
import subprocess
import tarfile
import tempfile
import time
from datetime import datetime, timezone
from pathlib import Path

PASSWORD = "a-long-password"
TERMS = {"title": "Gust", "detail": "", "unit": "kt", "lowest": 0, "highest": 120, "multiple": 10}


class Refused(Exception):
    pass


class Client:
    def __init__(self):
        self.cookie = ""

    def call(self, export, **arguments):
        connection = http.client.HTTPConnection("127.0.0.1", os.environ["PORT"], timeout=30)
        headers = {"content-type": "application/json", "cookie": self.cookie}
        connection.request("POST", f"/_calls/{export}", json.dumps(arguments, ensure_ascii=False).encode(), headers)
        reply = connection.getresponse()
        body = reply.read().decode()
        connection.close()
        if reply.status >= 300:
            raise Refused(f"{export}: {reply.status} {body}")
        self.cookie = reply.getheader("set-cookie", self.cookie).split(";")[0]
        return json.loads(body or "null")


def wait_for(what, find):
    for _ in range(600):
        if found := find():
            return found
        time.sleep(0.1)
    raise SystemExit(f"gave up waiting for {what}")


def sign_in(name):
    """Returns none if the server isn't listening."""
    client = Client()
    try:
        client.call("account/sign_in", email=f"{name}@example.com", password=PASSWORD)
    except ConnectionError:
        return None
    return client


class Server:
    """Runs for the length of a `with`, on no data or on an archive's. `lead` is its admin, signed in."""

    def __init__(self, archive=None):
        self.archive = archive

    def __enter__(self):
        self.folder = tempfile.TemporaryDirectory()
        self.log = Path(self.folder.name) / "log"
        if self.archive:
            with tarfile.open(self.archive) as saved:
                saved.extractall(self.folder.name)
        self.start()
        return self

    def __exit__(self, *_):
        self.kill()
        self.folder.cleanup()

    def start(self):
        settings = {"DATA": f"{self.folder.name}/data", "SMTP": "log", "ADMIN_EMAIL": "lead@example.com",
                    "ADMIN_PASSWORD": PASSWORD}
        with self.log.open("a") as log:
            self.process = subprocess.Popen([os.environ["PROGRAM"]], env=os.environ | settings, stdout=log, stderr=log)
        try:
            self.lead = wait_for("the server", lambda: sign_in("lead"))
        except BaseException:
            self.kill()
            raise

    def kill(self):
        self.process.kill()
        self.process.wait()

    def invite(self, name):
        """Returns a new forecaster, signed in."""
        def mailed_codes():
            return re.findall(r"/reset#([\w-]+)", self.log.read_text())

        count = len(mailed_codes())
        self.lead.call("people/invite", name=name, email=f"{name}@example.com", role="forecaster")
        code = wait_for("an invitation", lambda: mailed_codes()[count:])[0]
        Client().call("reset/set_password", code=code, password=PASSWORD)
        return sign_in(name)


def rename(client, name):
    client.call("account/rename", change={"was": client.call("account/my_name"), "now": name})


def post(lead, seconds_open):
    deadline = datetime.fromtimestamp(time.time() + seconds_open, timezone.utc).isoformat()
    return lead.call("posting/post", posting={"terms": TERMS, "deadline": deadline})


def start_series(lead, terms=TERMS):
    """Starts the longest series, which posts seven questions at once."""
    first = datetime.fromtimestamp(time.time() + 7200, timezone.utc)
    schedule = {"first_deadline": first.isoformat(), "first_date": first.date().isoformat(), "days": 366,
                "days_ahead": 7}
    return lead.call("series/start", plan={"terms": terms, "schedule": schedule})


def answer(player, number, low, high, reasoning):
    change = {"now": {"range": {"low": low, "high": high}, "reasoning": reasoning}}
    player.call("forecasts/enter", number=number, terms=TERMS, change=change)


def wait_to_close(lead, number):
    wait_for("a deadline", lambda: lead.call("questions/one", number=number)["card"]["stage"] == "closed")


def call_off(lead, number):
    card = lead.call("questions/one", number=number)["card"]
    seen = {part: card[part] for part in ("terms", "deadline", "stage")}
    lead.call("readings/call_off", number=number, seen=seen, reason="Faulty mast")
