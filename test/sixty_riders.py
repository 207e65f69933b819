#!/usr/bin/env python3
"""Sixty members with 4 seats each tick a whole week in the built server, which then has to answer
for that week within a second."""
import datetime
import re
import time

from built_server import EMAIL, PASSWORD, call, server

NAMES = [f"Rider {number:02}" for number in range(1, 61)]


def mailed_code(count):
    """Waits for the server to log that many invitations, and returns the last one's code."""
    for _ in range(600):
        codes = re.findall(r"/reset#(\w+)", open("server.log").read())
        if len(codes) >= count:
            return codes[count - 1]
        time.sleep(0.05)
    raise SystemExit("No invitation was mailed:\n" + open("server.log").read())


def join_and_tick(days):
    for count, name in enumerate(NAMES, 1):
        call("people/invite", name=name, email=f"{count}@example.com", role="member")
        call("reset/set_password", code=mailed_code(count), password=PASSWORD)
    for count, name in enumerate(NAMES, 1):
        call("account/sign_in", email=f"{count}@example.com", password=PASSWORD)
        call("profile/update", change={"was": {"name": name, "seats": None}, "now": {"name": name, "seats": 4}})
        for day in days:
            call("rides/set", day=str(day), tick="riding")


with server(ADMIN_EMAIL=EMAIL, ADMIN_PASSWORD=PASSWORD, SMTP="log"):
    call("account/sign_in", email=EMAIL, password=PASSWORD)

    # None of its days has passed, even if midnight comes meanwhile.
    today = datetime.date.fromisoformat(call("pool/today"))
    monday = today + datetime.timedelta(14 - today.weekday())
    join_and_tick([monday + datetime.timedelta(days) for days in range(7)])

    start = time.monotonic()
    days = call("plan/week", containing=str(monday))["days"]
    seconds = time.monotonic() - start
    print(f"plan/week: {1000 * seconds:.0f} ms")
    assert seconds < 1 and len(days) == 7

    turn, likely = days[1]["status"]["coming"]
    assert [car["driver"]["name"]["bare"] for car in turn["suggested"][0]] == NAMES[:15]
    assert [name["bare"] for name in likely] == NAMES[15:30]
