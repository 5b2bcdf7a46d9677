#!/usr/bin/env python3
"""Starts the built server on data that the first release saved, which today's calls can't make.

In it, ann@ is called "ann", bo@ is "Ann", and third@ is invited as "ANN". An invitation for "Eru"
was withdrawn. Ann said 30 to 40 and Bo 35 to 55 on two questions, whose readings were both 40. The
first was then called off, with no record of who did it."""
import sys
from pathlib import Path

sys.dont_write_bytecode = True
from built_server import Refused, Server, call_off, rename, sign_in, start_series


def gets_name(client, name):
    try:
        rename(client, name)
    except Refused as refusal:
        assert "That name is taken" in str(refusal), refusal
        return False
    return True


def check_call_offs(lead):
    rows = lead.call("standings/table")["rows"]
    assert [(row["player"]["name"], row["tally"]["total"]) for row in rows] == [("ann", 10), ("Ann", 20)], rows

    earlier = lead.call("questions/one", number=1)
    assert not earlier["shows_ranges"] and not earlier.get("called_off"), earlier
    assert [entry.get("answer") for entry in earlier["entries"]] == [None, None], earlier

    call_off(lead, 2)
    later = lead.call("questions/one", number=2)
    assert later["shows_ranges"] and later["called_off"]["lead_name"] == "Admin", later
    assert sorted(entry["answer"]["range"]["low"] for entry in later["entries"]) == [30, 35], later


def check_series(lead):
    assert not lead.call("questions/one", number=2)["card"].get("series_day")
    assert start_series(lead) == 1
    cards = lead.call("home/board")["under_way"]
    assert [(card["number"], card["series_day"]["day"]) for card in cards] == [(3 + day, day) for day in range(7)]


def check_names(lead, ann, bo):
    assert gets_name(ann, "ann") and gets_name(bo, "Ann") and gets_name(bo, "ANN")
    lead.call("people/invite", name="ANN", email="third@example.com", role="lead")
    assert not gets_name(lead, "Ann")
    assert gets_name(bo, "Eru") and not gets_name(bo, "Ann")


with Server(archive=Path(__file__).parent / "data" / "first_release.tar.gz") as server:
    check_call_offs(server.lead)
    check_series(server.lead)
    check_names(server.lead, sign_in("ann"), sign_in("bo"))
