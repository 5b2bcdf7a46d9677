#!/usr/bin/env python3
"""Starts the built server on data that the first release saved, which today's calls can't make.

In it, ann@ is called "ann", bo@ is "Ann", and third@ is invited as "ANN". An invitation for "Eru"
was withdrawn. Ann said 30 to 40 and Bo 35 to 55 on two questions, whose readings were both 40. The
first was then called off, with no record of who did it."""
import sys
import tarfile
import tempfile
from pathlib import Path

sys.dont_write_bytecode = True
from full_season import Refused, sign_in, start_series, start_server, wait_for


def rename(client, name):
    """Returns whether it was accepted."""
    try:
        client.call("account/rename", change={"was": client.call("account/my_name"), "now": name})
    except Refused as refusal:
        assert "That name is taken" in str(refusal), refusal
        return False
    return True


def call_off(lead, number):
    sheet = lead.call("questions/one", number=number)
    seen = {part: sheet[part] for part in ("terms", "deadline", "stage")}
    lead.call("readings/call_off", number=number, seen=seen, reason="Faulty mast")


def check_call_offs(lead):
    rows = lead.call("standings/table")["rows"]
    assert [(row["player"]["name"], row["tally"]["total"]) for row in rows] == [("ann", 10), ("Ann", 20)], rows

    earlier = lead.call("questions/one", number=1)
    assert not earlier["shows_ranges"] and not earlier.get("called_off"), earlier
    assert [entry.get("answer") for entry in earlier["entries"]] == [None, None], earlier

    call_off(lead, 2)
    later = lead.call("questions/one", number=2)
    assert later["shows_ranges"] and later["called_off"]["lead_name"] == "Admin", later
    assert sorted(entry["answer"]["range"]["low"] for entry in later["entries"]) == [30, 35], later


def check_series(lead):
    assert not lead.call("questions/one", number=2).get("series_day")
    assert start_series(lead) == 1
    sheets = lead.call("questions/board")["under_way"]
    assert [(sheet["number"], sheet["series_day"]["day"]) for sheet in sheets] == [(3 + day, day) for day in range(7)]


def check_names(lead, ann, bo):
    assert rename(ann, "ann") and rename(bo, "Ann") and rename(bo, "ANN")
    lead.call("people/invite", name="ANN", email="third@example.com", role="lead")
    assert not rename(lead, "Ann")
    assert rename(bo, "Eru") and not rename(bo, "Ann")


with tempfile.TemporaryDirectory() as folder:
    with tarfile.open(Path(__file__).parent / "data" / "first_release.tar.gz") as saved:
        saved.extractall(folder)
    server = start_server(folder)
    try:
        lead = wait_for("the server", lambda: sign_in("lead"))
        check_call_offs(lead)
        check_series(lead)
        check_names(lead, sign_in("ann"), sign_in("bo"))
    finally:
        server.kill()
        server.wait()
