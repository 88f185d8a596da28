#!/usr/bin/env python3
"""Runs the built server with days that are too large to save in one piece, and signs them off."""
from largest import call, open_bank, post, sign_off, start, weekdays

BOUGHT, FIRST_DAY, SECOND_DAY = "2026-01-05", "2026-03-30", "2026-03-31"

# A desk's instruments, the lots in each, and how often each has split. All come to more than the
# 64 MiB that the store allows a row.
SHAPES = {
    "one-deep-holding": (1, 20_000, 60),
    "several-holdings": (10, 2_000, 60),
    "one-long-report": (2_500, 1, 180),
}


def purchases(desk, instrument, count, date):
    return [dict(id=f"{instrument}-{i}", desk=desk, instrument=instrument, side="buy",
                 quantity=100, price="10.25", date=date) for i in range(count)]


def ten_splits_of_many_lots(admin, system, controller):
    call(admin, "PUT", "/desks/a", {"first_day": FIRST_DAY})
    post(system, "trades", purchases("a", "X", 200_000, BOUGHT))
    post(system, "splits", [dict(instrument="X", date=date, ratio="1.012345679")
                            for date in weekdays("2026-01-06", 10)])
    post(system, "prices", [dict(instrument="X", date=FIRST_DAY, price=11)])
    assert sign_off(controller, "a", FIRST_DAY)["profit"]["total"] == "43720175.70"


def the_day_after(system, controller):
    post(system, "prices", [dict(instrument="X", date=SECOND_DAY, price=12)])
    profit = sign_off(controller, "a", SECOND_DAY)["profit"]
    assert (profit["market"], profit["corrections"]) == ("22610925.06", "0.00"), profit


def whatever_can_be_read_can_be_signed(admin, system, controller, desk, instruments, lots, splits):
    """Returns the report. The longest ratio makes long numbers the quickest."""
    call(admin, "PUT", f"/desks/{desk}", {"first_day": FIRST_DAY})
    held = [f"{desk}-{number}" for number in range(instruments)]
    post(system, "trades", [trade for instrument in held
                            for trade in purchases(desk, instrument, lots, "2025-01-06")])
    dates = weekdays("2025-01-07", splits)
    post(system, "splits", [dict(instrument=instrument, date=date, ratio="9" * 32)
                            for instrument in held for date in dates])
    post(system, "prices", [dict(instrument=each, date=FIRST_DAY, price=11) for each in held])

    report = call(controller, "GET", f"/desks/{desk}/days/{FIRST_DAY}")
    signed = sign_off(controller, desk, FIRST_DAY)
    assert signed["profit"] == report["profit"]
    return dict(report, sign_off=signed["sign_off"], revision=None)


def main():
    server = start()
    try:
        admin, system, controller = open_bank()
        reports = {desk: whatever_can_be_read_can_be_signed(admin, system, controller, desk, *shape)
                   for desk, shape in SHAPES.items()}
        ten_splits_of_many_lots(admin, system, controller)

        server.kill()
        server.wait()
        server = start()
        the_day_after(system, controller)
        for desk, report in reports.items():
            assert call(controller, "GET", f"/desks/{desk}/days/{FIRST_DAY}") == report
            assert sign_off(controller, desk, SECOND_DAY)["profit"]["total"] == "0.00"
    finally:
        server.kill()


main()
