#!/usr/bin/env python3
"""Runs the built server with a long history. Whatever was late, a signed-off day has to be explained
in a small part of the time that it takes to go through the position's trades once."""
from harness import (FRIDAY, MONDAY, TUESDAY, cancellation, close, running_bank, split, trade,
                     weekdays, withdrawal)

TRADES = 400_001

# One arrives each day, with the amount that it should have. The desk starts with 3 shares at 10.
LATE_POSTINGS = [
    ("trades", trade(TRADES, "long", 0, MONDAY, "sell", 1, 11), "1.00"),
    ("prices", close(0, MONDAY, 11), "2.00"),
    ("prices", close(0, MONDAY, 13), "4.00"),
    ("splits", split(0, MONDAY, 2), "39.00"),
    ("cancellations", cancellation(1), "48.00"),
    ("withdrawals", withdrawal(0, MONDAY), "-88.00"),
]


def main():
    with running_bank() as bank:
        bank.set_up("long", MONDAY)
        bank.post("trades", [trade(i, "long", 0, FRIDAY, ["buy", "sell"][i % 2])
                             for i in range(TRADES)])
        _, replay_seconds = bank.timed_get(f"/desks/long/days/{MONDAY}", tries=5)
        bank.sign_off("long", MONDAY)

        days = weekdays(TUESDAY, len(LATE_POSTINGS))
        for day, (kind, item, _) in zip(days, LATE_POSTINGS):
            bank.post(kind, [item])
            bank.sign_off("long", day)
        for day, (kind, _, amount) in zip(days, LATE_POSTINGS):
            page, seconds = bank.timed_get(f"/desks/long/days/{day}/corrections", tries=5)
            assert [cause["amount"] for cause in page["causes"]] == [amount], page
            assert seconds < replay_seconds / 4, (kind, seconds, replay_seconds)


main()
