#!/usr/bin/env python3
"""Starts the built server on data that was saved by the last release with one trip a day.

In December 2026 its admin recorded, reported, corrected and removed these trips:
  1st  Ann drove Bo. Reported, and then corrected to Cy with Ann and Bo.
  2nd  Bo drove Cy. Reported, and then removed.
  3rd  Ann drove Cy. Removed. Then Bo drove Ann, corrected to Bo with Cy, and reported.
  4th  Ann drove Admin, Bo and Cy.
"""
import os
import subprocess

from built_server import EMAIL, PASSWORD, call, server

# As that release showed them.
BALANCES = {"Admin": -90_090, "Ann": 150_150, "Bo": -30_030, "Cy": -30_030}


def balances():
    return {row["name"]: row["balance"] for row in call("balances/list")}


def reasons(day):
    return [event.get("reason") for event in call("corrections/history", day=f"2026-12-0{day}")]


subprocess.run(["tar", "-xzf", os.path.join(os.path.dirname(__file__), "old_data.tar.gz")], check=True)

# The second start reads what the first one upgraded.
for _ in range(2):
    with server():
        call("account/sign_in", email=EMAIL, password=PASSWORD)
        assert balances() == BALANCES
        assert reasons(1) == [None, "It was Cy's car"]
        assert reasons(2) == [None, "Snow day"]
        assert reasons(3) == [None, "Wrong day", None, "Cy, not Ann"]
        assert [report["text"] for report in call("reports/list")] == ["Cy drove", "It snowed", "Ann came too"]
