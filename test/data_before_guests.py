#!/usr/bin/env python3
"""Starts the built server on data that was saved by the last release without guests.

In December 2026 its admin recorded, reported, corrected and removed these trips:
  1st  Ann drove Bo, and Cy drove Admin.
  2nd  Ann drove Cy. Reported, and then corrected to Ann with Bo and Cy.
  3rd  Bo drove Cy. Removed.
"""
import os
import subprocess

from built_server import EMAIL, PASSWORD, call, server

# As that release showed them.
BALANCES = {"Admin": -180_180, "Ann": 420_420, "Bo": -300_300, "Cy": 60_060}


def balances():
    return {row["bare_name"]["text"]: row["balance"] for row in call("balances/list")}


def trips():
    return [(trip["driver"]["text"], trip["passengers"], trip["head_count"]) for trip in call("trips/list")]


def reasons(day):
    [history] = call("corrections/history", day=f"2026-12-0{day}")
    return [event["reason"] for event in history["events"][1:]]


subprocess.run(["tar", "-xzf", os.path.join(os.path.dirname(__file__), "data_before_guests.tar.gz")], check=True)

# The second start reads what the first one upgraded.
for _ in range(2):
    with server():
        call("account/sign_in", email=EMAIL, password=PASSWORD)
        assert balances() == BALANCES
        assert trips() == [("Ann", "Bo", 2), ("Cy", "Admin", 2), ("Ann", "Bo, Cy", 3)]
        assert (reasons(2), reasons(3)) == (["Bo came too"], ["Snow day"])
        assert [listed["report"]["text"] for listed in call("reports/list")] == ["Bo came too"]

# An old trip can be given a guest, which a later start still has.
with server():
    [saved] = call("days/get", date="2026-12-02")["day"]["trips"]
    guests = [{"host": saved["roster"]["driver"], "count": 1}]
    change = {"was": saved["roster"], "now": saved["roster"] | {"guests": guests}}
    call("corrections/correct", day="2026-12-02", number=1, change=change, reason="Ann's intern came")

with server():
    assert trips()[2] == ("Ann and 1 guest", "Bo, Cy", 4)
    assert balances() == {"Admin": -180_180, "Ann": 360_360, "Bo": -270_270, "Cy": 90_090}
