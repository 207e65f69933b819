#!/usr/bin/env python3
"""Records ten years of trips among 30 people and their guests in the built server, kills it, and
starts it again with no admin in its settings. Every balance then has to equal one that's worked out
here, in fractions."""
import datetime
import random
import time
from fractions import Fraction

from built_server import EMAIL, PASSWORD, POINTS_PER_TRIP, call, server

DAYS = 3653


def record_trips(people):
    """Returns the balances that the trips should leave."""
    dice = random.Random(1)
    balances = dict.fromkeys(people, Fraction(0))
    for days_ago in dice.sample(range(2, DAYS + 2), DAYS):
        day = datetime.date.today() - datetime.timedelta(days_ago)
        aboard = dice.sample(people, dice.randint(2, 15))
        hosts = dice.choices(aboard, k=dice.choice([0, dice.randint(0, 15 - len(aboard))]))
        guests = [{"host": host, "count": 1} for host in hosts]
        call("trips/record", day=str(day), roster={"driver": aboard[0], "came": aboard, "guests": guests})
        balances[aboard[0]] += 1
        for payer in aboard + hosts:
            balances[payer] -= Fraction(1, len(aboard + hosts))
    return balances


def timed(export, **arguments):
    start = time.monotonic()
    result = call(export, **arguments)
    print(f"{export}: {1000 * (time.monotonic() - start):.0f} ms")
    return result


with server(ADMIN_EMAIL=EMAIL, ADMIN_PASSWORD=PASSWORD, SMTP="log"):
    call("account/sign_in", email=EMAIL, password=PASSWORD)
    for number in range(29):
        call("people/invite", name=f"Rider {number}", email=f"{number}@example.com", role="member")
    expected = record_trips([account["id"] for account in call("people/list")])

with server():
    shown = {row["id"]: Fraction(row["balance"], POINTS_PER_TRIP) for row in timed("balances/list")}
    assert shown == expected, (shown, expected)
    assert sum(shown.values()) == 0
    assert len(timed("trips/list")) == DAYS
    assert len(timed("plan/week", containing=None)["days"]) >= 5
