#!/usr/bin/env python3
"""Runs the built server with a long history. Whatever was late, a signed-off day has to be explained
in a small part of the time that it takes to go through the position's trades once."""
import time

from largest import MONDAY, TUESDAY, call, name, open_bank, post, sign_off, start, trade, weekdays

TRADES = 400_001
ON_MONDAY = dict(instrument=name(0), date=MONDAY)

# One arrives each day, with the amount that it should have. The desk starts with 3 shares at 10.
LATE_POSTINGS = [
    ("trades", trade(TRADES, "long", 0, MONDAY, "sell", 1, 11), "1.00"),
    ("prices", dict(ON_MONDAY, price=11), "2.00"),
    ("prices", dict(ON_MONDAY, price=13), "4.00"),
    ("splits", dict(ON_MONDAY, ratio=2), "39.00"),
    ("cancellations", {"id": name(1)}, "48.00"),
    ("withdrawals", ON_MONDAY, "-88.00"),
]


def fastest(controller, path):
    """Returns the reply, and the fewest seconds that it took."""
    times = []
    for _ in range(5):
        started = time.monotonic()
        reply = call(controller, "GET", f"/desks/long/days/{path}")
        times.append(time.monotonic() - started)
    return reply, min(times)


def main():
    server = start()
    try:
        admin, system, controller = open_bank()
        call(admin, "PUT", "/desks/long", {"first_day": MONDAY})
        post(system, "trades", [trade(i, "long", 0, "2026-01-02", ["buy", "sell"][i % 2])
                                for i in range(TRADES)])
        _, replay_seconds = fastest(controller, MONDAY)
        sign_off(controller, "long", MONDAY)

        days = weekdays(TUESDAY, len(LATE_POSTINGS))
        for day, (kind, item, _) in zip(days, LATE_POSTINGS):
            post(system, kind, [item])
            sign_off(controller, "long", day)
        for day, (kind, _, amount) in zip(days, LATE_POSTINGS):
            page, seconds = fastest(controller, f"{day}/corrections")
            assert [cause["amount"] for cause in page["causes"]] == [amount], page
            assert seconds < replay_seconds / 4, (kind, seconds, replay_seconds)
    finally:
        server.kill()


main()
