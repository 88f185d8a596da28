#!/usr/bin/env python3
"""Explains corrections after six million trades in one instrument, and after 32 days of a million.
It takes about ten minutes and 10 GB. Run it in an empty folder, with PROGRAM and PORT set."""
import os
import sys

sys.path.insert(0, os.path.join(os.path.dirname(__file__), "..", "test"))
from harness import close, running_bank, trade, weekdays

FIRST_DAY = "2026-01-05"
MAX_SECONDS = 5
MAX_REPORTS = 3

# The terms of every trade but the first in each instrument.
ROUND_LOT = dict(quantity=100, price="10.25", at=None)


def trade_and_sign(bank, desk, instruments, days, trades_a_day):
    """The desk holds 100 of each, and its last day's closes are then corrected from 11 to 12."""
    bank.set_up(desk, FIRST_DAY)
    bank.post("trades", [trade(each, desk, each, FIRST_DAY, quantity=100, price=10, at=None)
                         for each in instruments])
    for number, day in enumerate(weekdays(FIRST_DAY, days)):
        bank.post("trades", [
            trade(f"{each}-{number}-{i}", desk, each, day, ["buy", "sell"][i % 2], **ROUND_LOT)
            for each in instruments for i in range(trades_a_day)
        ])
        bank.post("prices", [close(each, day, 11) for each in instruments])
        bank.sign_off(desk, day)
    bank.post("prices", [close(each, day, 12) for each in instruments])


def timed(bank, path):
    reply, seconds = bank.timed_get(path)
    print(f"{seconds:6.2f} s  {path}", flush=True)
    return reply, seconds


def expect_corrected_closes(bank, desk, day, count, total):
    page, seconds = timed(bank, f"/desks/{desk}/days/{day}/corrections")
    listed = [(cause["kind"], cause["was"], cause["now"], cause["amount"]) for cause in page["causes"]]
    assert listed == [("close", "11", "12", "100.00")] * count
    assert page["totals"]["total"] == total and seconds < MAX_SECONDS


def explain_a_late_trade(bank):
    bank.post("trades", [trade("late", "deep", "X", "2026-03-27", **ROUND_LOT)])
    _, report_seconds = timed(bank, "/desks/deep/days/2026-03-31")
    page, seconds = timed(bank, "/desks/deep/days/2026-03-31/corrections")
    assert [(cause["kind"], cause["amount"]) for cause in page["causes"]] == [("trade", "175.00")]
    assert seconds < MAX_REPORTS * report_seconds


def main():
    with running_bank() as bank:
        deep = (bank, "deep", "2026-03-30", 1, "100.00")
        trade_and_sign(bank, "deep", ["X"], 60, 100_000)
        expect_corrected_closes(*deep)
        bank.sign_off("deep", "2026-03-30")

        bank.crash_and_restart()
        expect_corrected_closes(*deep)
        explain_a_late_trade(bank)
        expect_corrected_closes(*deep)

        wide = (bank, "wide", "2026-02-18", 100, "500000.00")
        trade_and_sign(bank, "wide", [f"W{i}" for i in range(5_000)], 32, 200)
        expect_corrected_closes(*wide)
        bank.sign_off("wide", "2026-02-18")
        expect_corrected_closes(*wide)


main()
