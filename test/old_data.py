#!/usr/bin/env python3
"""Starts the built server on data that was saved by the last release with one trip a day.

In December 2026 its admin recorded, reported, corrected and removed these trips:
  1st  Ann drove Bo. Reported, and then corrected to Cy with Ann and Bo.
  2nd  Bo drove Cy. Reported, and then removed.
  3rd  Ann drove Cy. Removed. Then Bo drove Ann, corrected to Bo with Cy, and reported.
  4th  Ann drove Admin, Bo and Cy.
"""
import os
import subprocess

from built_server import EMAIL, PASSWORD, call, server

# As that release showed them.
BALANCES = {"Admin": -90_090, "Ann": 150_150, "Bo": -30_030, "Cy": -30_030}

# Nothing that was saved says which of the 3rd's two trips its report is about.
REPORTS = [
    ("Cy drove", "Cy Ann Bo", False, False),
    ("It snowed", "Bo Cy", True, False),
    ("Ann came too", "Bo Cy", False, True),
]


def balances():
    return {row["bare_name"]["text"]: row["balance"] for row in call("balances/list")}


def crew(trip):
    return " ".join(person["name"]["bare"] for person in [trip["driver"], *trip["passengers"]])


def trips(day):
    return [
        (crew(history["trip"]), history["is_removed"], [event["reason"] for event in history["events"][1:]])
        for history in call("corrections/history", day=f"2026-12-0{day}")
    ]


def numbers(day):
    """The page shows a report under the trip that has its number."""
    return [history.get("number") for history in call("corrections/history", day=f"2026-12-0{day}")]


def reports():
    return [
        (listed["report"]["text"], crew(listed["trip"]), listed["is_removed"], listed["may_mean_earlier_trip"])
        for listed in call("reports/list")
    ]


subprocess.run(["tar", "-xzf", os.path.join(os.path.dirname(__file__), "old_data.tar.gz")], check=True)

# The second start reads what the first one upgraded.
for _ in range(2):
    with server():
        call("account/sign_in", email=EMAIL, password=PASSWORD)
        assert balances() == BALANCES
        assert trips(1) == [("Cy Ann Bo", False, ["It was Cy's car"])]
        assert trips(2) == [("Bo Cy", True, ["Snow day"])]
        assert trips(3) == [("Ann Cy", True, ["Wrong day"]), ("Bo Cy", False, ["Cy, not Ann"])]
        assert trips(4) == [("Ann Admin Bo Cy", False, [])]
        assert reports() == REPORTS
        assert (numbers(2), numbers(3)) == ([0], [None, 0])

# A new trip inherits nothing from an old one, and an old one can still be changed.
with server():
    ids = {row["bare_name"]["text"]: row["id"] for row in call("balances/list")}
    call("trips/record", day="2026-12-02", roster={"driver": ids["Ann"], "came": [ids["Bo"]]})
    assert trips(2) == [("Bo Cy", True, ["Snow day"]), ("Ann Bo", False, [])]
    assert reports() == REPORTS

    call("reports/close", seen=call("reports/list")[2]["report"])
    call("reports/send", day="2026-12-03", number=0, text="Nobody went")
    [saved] = call("days/get", date="2026-12-03")["day"]["trips"]
    call("corrections/remove", day="2026-12-03", number=0, seen=saved["roster"], reason="A holiday")
    assert trips(3) == [("Ann Cy", True, ["Wrong day"]), ("Bo Cy", True, ["Cy, not Ann", "A holiday"])]
    assert reports()[2] == ("Nobody went", "Bo Cy", True, False)
    assert (numbers(2), numbers(3)) == ([0, 1], [None, 0])
