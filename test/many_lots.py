#!/usr/bin/env python3
"""Runs the built server with days that are too large to save in one piece, and signs them off."""
from harness import close, running_bank, split, trade, weekdays

BOUGHT, FIRST_DAY, SECOND_DAY = "2026-01-05", "2026-03-30", "2026-03-31"

# A desk's instruments, the lots in each, and how often each has split. All come to more than the
# 64 MiB that the store allows a row.
SHAPES = {
    "one-deep-holding": (1, 20_000, 60),
    "several-holdings": (10, 2_000, 60),
    "one-long-report": (2_500, 1, 180),
}


def purchases(desk, instrument, count, date):
    return [trade(f"{instrument}-{i}", desk, instrument, date, quantity=100, price="10.25", at=None)
            for i in range(count)]


def ten_splits_of_many_lots(bank):
    bank.set_up("a", FIRST_DAY)
    bank.post("trades", purchases("a", "X", 200_000, BOUGHT))
    bank.post("splits", [split("X", date, "1.012345679") for date in weekdays("2026-01-06", 10)])
    bank.post("prices", [close("X", FIRST_DAY, 11)])
    assert bank.sign_off("a", FIRST_DAY)["profit"]["total"] == "43720175.70"


def the_day_after(bank):
    bank.post("prices", [close("X", SECOND_DAY, 12)])
    profit = bank.sign_off("a", SECOND_DAY)["profit"]
    assert (profit["market"], profit["corrections"]) == ("22610925.06", "0.00"), profit


def whatever_can_be_read_can_be_signed(bank, desk, instruments, lots, splits):
    """Returns the report. The longest ratio makes long numbers the quickest."""
    bank.set_up(desk, FIRST_DAY)
    held = [f"{desk}-{number}" for number in range(instruments)]
    bank.post("trades", [bought for instrument in held
                         for bought in purchases(desk, instrument, lots, "2025-01-06")])
    dates = weekdays("2025-01-07", splits)
    bank.post("splits", [split(instrument, date, "9" * 32)
                         for instrument in held for date in dates])
    bank.post("prices", [close(each, FIRST_DAY, 11) for each in held])

    report = bank.get(f"/desks/{desk}/days/{FIRST_DAY}")
    signed = bank.sign_off(desk, FIRST_DAY)
    assert signed["profit"] == report["profit"]
    return dict(report, sign_off=signed["sign_off"], revision=None)


def main():
    with running_bank() as bank:
        reports = {desk: whatever_can_be_read_can_be_signed(bank, desk, *shape)
                   for desk, shape in SHAPES.items()}
        ten_splits_of_many_lots(bank)

        bank.crash_and_restart()
        the_day_after(bank)
        for desk, report in reports.items():
            assert bank.get(f"/desks/{desk}/days/{FIRST_DAY}") == report
            assert bank.sign_off(desk, SECOND_DAY)["profit"]["total"] == "0.00"


main()
