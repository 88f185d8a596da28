#!/usr/bin/env python3
"""Explains corrections after six million trades in one instrument, and after 32 days of a million.
It takes about ten minutes and 10 GB. Run it in an empty folder, with PROGRAM and PORT set."""
import os
import sys
import time

sys.path.insert(0, os.path.join(os.path.dirname(__file__), "..", "test"))
from largest import call, open_bank, post, sign_off, start, weekdays

FIRST_DAY = "2026-01-05"
MAX_SECONDS = 5
MAX_REPORTS = 3


def trade(id, desk, instrument, date, side="buy", price="10.25"):
    return dict(id=id, desk=desk, instrument=instrument, side=side, quantity=100, price=price,
                date=date)


def closes(instruments, date, price):
    return [dict(instrument=each, date=date, price=price) for each in instruments]


def trade_and_sign(admin, system, controller, desk, instruments, days, trades_a_day):
    """The desk holds 100 of each, and its last day's closes are then corrected from 11 to 12."""
    call(admin, "PUT", f"/desks/{desk}", {"first_day": FIRST_DAY})
    post(system, "trades", [trade(each, desk, each, FIRST_DAY, price=10) for each in instruments])
    for number, day in enumerate(weekdays(FIRST_DAY, days)):
        post(system, "trades", [trade(f"{each}-{number}-{i}", desk, each, day, ["buy", "sell"][i % 2])
                                for each in instruments for i in range(trades_a_day)])
        post(system, "prices", closes(instruments, day, 11))
        sign_off(controller, desk, day)
    post(system, "prices", closes(instruments, day, 12))


def timed(controller, path):
    started = time.monotonic()
    reply = call(controller, "GET", path)
    seconds = time.monotonic() - started
    print(f"{seconds:6.2f} s  {path}", flush=True)
    return reply, seconds


def expect_corrected_closes(controller, desk, day, count, total):
    page, seconds = timed(controller, f"/desks/{desk}/days/{day}/corrections")
    listed = [(cause["kind"], cause["was"], cause["now"], cause["amount"]) for cause in page["causes"]]
    assert listed == [("close", "11", "12", "100.00")] * count
    assert page["totals"]["total"] == total and seconds < MAX_SECONDS


def explain_a_late_trade(system, controller):
    post(system, "trades", [trade("late", "deep", "X", "2026-03-27")])
    _, report_seconds = timed(controller, "/desks/deep/days/2026-03-31")
    page, seconds = timed(controller, "/desks/deep/days/2026-03-31/corrections")
    assert [(cause["kind"], cause["amount"]) for cause in page["causes"]] == [("trade", "175.00")]
    assert seconds < MAX_REPORTS * report_seconds


def main():
    server = start()
    try:
        admin, system, controller = open_bank()
        deep = (controller, "deep", "2026-03-30", 1, "100.00")
        trade_and_sign(admin, system, controller, "deep", ["X"], 60, 100_000)
        expect_corrected_closes(*deep)
        sign_off(controller, "deep", "2026-03-30")

        server.kill()
        server.wait()
        server = start()
        expect_corrected_closes(*deep)
        explain_a_late_trade(system, controller)
        expect_corrected_closes(*deep)

        wide = (controller, "wide", "2026-02-18", 100, "500000.00")
        trade_and_sign(admin, system, controller, "wide", [f"W{i}" for i in range(5_000)], 32, 200)
        expect_corrected_closes(*wide)
        sign_off(controller, "wide", "2026-02-18")
        expect_corrected_closes(*wide)
    finally:
        server.kill()


main()
