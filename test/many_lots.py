#!/usr/bin/env python3
"""Runs the built server with days that are too large to save in one piece, and signs them off."""
from largest import call, open_bank, post, sign_off, start, weekdays

BOUGHT, FIRST_DAY, SECOND_DAY = "2026-01-05", "2026-03-30", "2026-03-31"


def purchases(desk, instrument, count, date, quantity=100):
    return [dict(id=f"{instrument}-{i}", desk=desk, instrument=instrument, side="buy",
                 quantity=quantity, price="10.25", date=date) for i in range(count)]


def ten_splits_of_many_lots(admin, system, controller):
    call(admin, "PUT", "/desks/a", {"first_day": FIRST_DAY})
    post(system, "trades", purchases("a", "X", 200_000, BOUGHT))
    post(system, "splits", [dict(instrument="X", date=date, ratio="1.012345679")
                            for date in weekdays("2026-01-06", 10)])
    post(system, "prices", [dict(instrument="X", date=FIRST_DAY, price=11)])
    assert sign_off(controller, "a", FIRST_DAY)["profit"]["total"] == "43720175.70"


def the_day_after(system, controller):
    post(system, "prices", [dict(instrument="X", date=SECOND_DAY, price=12)])
    profit = sign_off(controller, "a", SECOND_DAY)["profit"]
    assert (profit["market"], profit["corrections"]) == ("22610925.06", "0.00"), profit


def main():
    server = start()
    try:
        admin, system, controller = open_bank()
        ten_splits_of_many_lots(admin, system, controller)

        server.kill()
        server.wait()
        server = start()
        the_day_after(system, controller)
    finally:
        server.kill()


main()
