#!/usr/bin/env python3
"""Runs the built server at its limits: full batches, a desk with all the instruments that it may
have, a sign-off while trades pour in, awkward fractions and long replies. Then it kills the server,
and checks that the reports are unchanged."""
import threading
import time
from concurrent.futures import ThreadPoolExecutor
from decimal import Decimal

from harness import (BATCH, FRIDAY, INSTRUMENTS, MONDAY, THURSDAY, TUESDAY, cancellation, close,
                     running_bank, split, trade, weekdays)

HUGE_DESKS = ["huge-1", "huge-2"]
READERS = 4
MAX_SLOWDOWN = 50


def balances(report):
    amounts = {part: int(amount.replace(".", "")) for part, amount in report["to_date"].items()}
    return amounts["realized"] + amounts["unrealized"] == amounts["cash"] + amounts["value"]


def widest_desk(bank):
    count = 10 * INSTRUMENTS
    bank.post("trades", [trade(i, "wide", i % INSTRUMENTS, MONDAY) for i in range(count)])
    one_more = [trade(count, "wide", INSTRUMENTS, MONDAY)]
    assert bank.send("trades", one_more, 409)["error"] == "too_many_instruments"
    closes = [close(i, MONDAY, 11) for i in range(INSTRUMENTS)]
    bank.post("prices", closes)

    # These trades are for Tuesday, at Monday's close, so they make no profit.
    later = [trade(count + i, "wide", i, TUESDAY, price=11) for i in range(INSTRUMENTS)]
    poster = threading.Thread(target=bank.post, args=("trades", later))
    signed = bank.sign_off("wide", MONDAY, before_signing=poster.start)
    poster.join()
    assert Decimal(signed["profit"]["trading"]) == 3 * count

    splits = [split(i, TUESDAY, 1.5) for i in range(INSTRUMENTS)]
    bank.post("splits", splits)
    bank.post("cancellations", [cancellation(each["id"]) for each in later])
    bank.post("cancellations", [cancellation(i) for i in range(BATCH)])
    tuesday = bank.get(f"/desks/wide/days/{TUESDAY}")
    assert tuesday["profit"] == dict(market="0.00", trading="0.00", corrections="-3000.00",
                                     total="-3000.00"), tuesday["profit"]
    assert balances(tuesday)
    assert len(bank.get(f"/days/{TUESDAY}/stale-prices")["positions"]) == INSTRUMENTS
    assert len(bank.get(f"/desks/wide/trades?limit={BATCH}")["trades"]) == BATCH


def awkward_numbers(bank):
    huge = "9" * 32
    trades = [
        trade(1_000_000 + i, "odd", 99_999, MONDAY, "sell" if i % 3 == 0 else "buy",
              f"{huge[:26]}/{10_000 - i}", huge)
        for i in range(BATCH)
    ]
    bank.post("trades", trades)
    bank.post("prices", [close(99_999, MONDAY, "1/9973")])
    bank.post("splits", [split(99_999, TUESDAY, huge)])
    bank.sign_off("odd", MONDAY)
    tuesday = bank.get(f"/desks/odd/days/{TUESDAY}")
    assert tuesday["profit"]["total"] == "0.00" and balances(tuesday)


def exponents(bank):
    """Python writes these floats with exponents. A huge one is refused without being worked out."""
    closes = [close(200_000 + i, MONDAY, [5e-05, 1e31][i % 2]) for i in range(BATCH)]
    assert bank.send("prices", closes)["recorded"] == BATCH
    for price in ["1e999999999", "1e-999999999", "1e" + "9" * 30]:
        huge = [dict(each, price=price) for each in closes]
        started = time.monotonic()
        assert bank.send("prices", huge, 400)["field"] == "prices[0].price"
        assert time.monotonic() - started < 1


def longest_quantities(bank):
    """A full batch, in which each quantity is as long as it may be and needs all of its splits."""
    bank.set_up("long", MONDAY)
    bank.post("splits", [split(300_000, date, "1.012345679")
                         for date in weekdays("2025-01-01", 111)])
    digits = str(7**1_200)[:990]
    trades = [trade(5_000_000 + i, "long", 300_000, MONDAY, quantity=f"1.{digits}{i:07}1")
              for i in range(BATCH)]
    bank.post("trades", trades)
    assert len(bank.get(f"/desks/long/trades?limit={BATCH}")["trades"]) == BATCH
    bank.sign_off("long", MONDAY)


def many_denominators(bank):
    """Saving these lots adds up their shares, which has to fit the CPU limit on a change."""
    trades = [trade(3_000_000 + i, "parts", 0, MONDAY, quantity=f"1/{1 + i % 10_000}")
              for i in range(20_000)]
    bank.post("trades", trades)
    bank.sign_off("parts", MONDAY)


def busy_day_of_fractions(bank):
    """The shares come to a fraction with over 4,000 digits, to which every trade is added."""
    trades = [trade(4_000_000 + i, "busy", 0, MONDAY, quantity=f"1/{1 + i % 10_000}")
              for i in range(400_000)]
    bank.post("trades", trades)
    bank.sign_off("busy", MONDAY)


def fractions_keep_pace(bank):
    """However a desk trades, odd fractions take a bounded multiple of the time that halves do."""
    count = 20_000
    ways = {
        "buying": lambda i: ("buy", 1),
        "selling-short": lambda i: ("sell", 1),
        "turning-over": lambda i: ("sell", 1) if i % 3 == 2 else ("buy", 1),
        "closing-all-at-once": lambda i: ("sell", 10**9) if i == count - 1 else ("buy", 1),
        "nibbling-one-lot": lambda i: ("buy", 10**9) if i == 0 else ("sell", 1),
    }

    def seconds_to_report(desk, way, denominator):
        bank.set_up(desk, MONDAY)
        trades = [
            trade(f"{desk}-{i}", desk, 0, MONDAY, side, f"{size}/{denominator(i)}")
            for i, (side, size) in enumerate(map(way, range(count)))
        ]
        bank.post("trades", trades)
        return bank.timed_get(f"/desks/{desk}/days/{MONDAY}", tries=3)[1]

    slowdowns = {
        label: round(seconds_to_report(f"{label}-odd", way, lambda i: 10_000 - i % 9_999)
                     / seconds_to_report(f"{label}-halves", way, lambda i: 2))
        for label, way in ways.items()
    }
    assert max(slowdowns.values()) <= MAX_SLOWDOWN, slowdowns


def growing_replies(bank):
    """Replies grow by a quarter at a time, and several are asked for at once, so that whatever the
    machine's speed, some request is likely to reach the CPU limit just as it has read the books."""
    huge = "9" * 32
    bank.post("prices", [close(100_000 + i, THURSDAY, "7" * 32) for i in range(INSTRUMENTS)])
    trades = [
        trade(2_000_000 + number * INSTRUMENTS + i, desk, 100_000 + i, THURSDAY, "buy", huge, huge)
        for number, desk in enumerate(HUGE_DESKS) for i in range(INSTRUMENTS)
    ]
    thursday = f"/desks/{HUGE_DESKS[0]}/days/{THURSDAY}"
    friday = f"/days/{FRIDAY}/stale-prices"
    count = 0
    while count < len(trades):
        more = trades[count:count + max(count // 4, BATCH)]
        bank.post("trades", more)
        count += len(more)
        with ThreadPoolExecutor(2 * READERS) as pool:
            days = [pool.submit(bank.get, thursday) for _ in range(READERS)]
            stale = [pool.submit(bank.get, friday) for _ in range(READERS)]
        assert all(len(each.result()["lines"]) == min(count, INSTRUMENTS) for each in days)
        assert all(len(each.result()["positions"]) == count for each in stale)

    lines = days[0].result()["lines"]
    assert all(map(balances, lines))
    bank.sign_off(HUGE_DESKS[0], THURSDAY)
    assert bank.get(thursday)["lines"] == lines


def reports(bank):
    return [bank.get(f"/desks/{desk}/days/{day}")
            for desk in ["wide", "odd", "parts"] for day in [MONDAY, TUESDAY]]


def main():
    with running_bank() as bank:
        for desk in ["wide", "odd", "parts", "busy"]:
            bank.set_up(desk, MONDAY)
        for desk in HUGE_DESKS:
            bank.set_up(desk, THURSDAY)
        widest_desk(bank)
        awkward_numbers(bank)
        exponents(bank)
        longest_quantities(bank)
        many_denominators(bank)
        fractions_keep_pace(bank)
        busy_day_of_fractions(bank)
        growing_replies(bank)

        before = reports(bank)
        bank.crash_and_restart()
        assert reports(bank) == before
        bank.shut_down()


main()
