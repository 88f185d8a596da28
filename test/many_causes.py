#!/usr/bin/env python3
"""Runs the built server with many causes, and with causes in large positions. Then it kills the
server, and checks that they're unchanged."""
import time

from harness import (BATCH, FRIDAY, INSTRUMENTS, MONDAY, TUESDAY, WEDNESDAY, cancellation, close,
                     name, running_bank, split, trade, withdrawal)

DESKS = ["deep", "unpriced", "flooded", "wide"]
MAX_SECONDS = 10


def causes(bank, desk, query="", day=TUESDAY):
    return bank.get(f"/desks/{desk}/days/{day}/corrections?limit={BATCH}{query}")


def explain_and_sign(bank, desk, **totals):
    page = causes(bank, desk)
    assert len(page["causes"]) == BATCH and page["next"]
    assert {kind: amount for kind, amount in page["totals"].items() if amount != "0.00"} == totals, \
        page["totals"]
    assert bank.sign_off(desk, TUESDAY)["profit"]["corrections"] == totals["total"]


def cancellations_in_a_deep_position(bank):
    bank.post("trades", [trade(i, "deep", 0, MONDAY) for i in range(400_000)])
    bank.post("prices", [close(0, MONDAY, 11)])
    bank.sign_off("deep", MONDAY)

    started = time.monotonic()
    bank.post("cancellations", [cancellation(i * 80) for i in range(5_000)])
    explain_and_sign(bank, "deep", cancellation="-15000.00", total="-15000.00")
    assert time.monotonic() - started < MAX_SECONDS


def cancellations_with_no_close(bank):
    """Each one moves a sale from a purchase at 10 to one at 12."""
    first, count = 1_000_000, 50_000
    ways = [("buy", 10), ("buy", 12), ("sell", 13)]
    bank.post("trades", [trade(first + at * count + i, "unpriced", 1, MONDAY, side, price=price)
                         for at, (side, price) in enumerate(ways) for i in range(count)])
    bank.sign_off("unpriced", MONDAY)
    bank.post("cancellations", [cancellation(first + i * 10) for i in range(5_000)])
    explain_and_sign(bank, "unpriced", cancellation="-30000.00", total="-30000.00")


def a_flood_of_late_trades(bank):
    bank.post("prices", [close(2, MONDAY, 11)])
    bank.sign_off("flooded", MONDAY)
    bank.post("trades", [trade(2_000_000 + i, "flooded", 2, MONDAY) for i in range(200_000)])
    explain_and_sign(bank, "flooded", trade="600000.00", total="600000.00")
    second = causes(bank, "flooded", f"&from={causes(bank, 'flooded')['next']}")
    assert second["causes"][0]["id"] == name(2_000_000 + BATCH)


def late_news_in_every_instrument(bank):
    held = range(100_000, 100_000 + INSTRUMENTS)
    bank.post("trades", [trade(3_000_000 + i, "wide", i, FRIDAY) for i in held])
    bank.sign_off("wide", MONDAY)
    bank.post("prices", [close(i, MONDAY, 11) for i in held])
    bank.post("splits", [split(i, MONDAY, 2) for i in held])
    explain_and_sign(bank, "wide", close="60000.00", split="660000.00", total="720000.00")


def late_withdrawals(bank):
    """Every instrument of the wide desk loses its only close. The deep one's comes and goes, and
    each time that it goes, 395,000 lots are worth what they cost."""
    held = range(100_000, 100_000 + INSTRUMENTS)
    bank.post("withdrawals", [withdrawal(i, MONDAY) for i in held])
    for _ in range(100):
        bank.post("prices", [close(0, MONDAY, 11)])
        bank.post("withdrawals", [withdrawal(0, MONDAY)])

    pages = {}
    for desk, count, total in [("wide", BATCH, "-720000.00"), ("deep", 199, "-1185000.00")]:
        started = time.monotonic()
        page = pages[desk] = causes(bank, desk, day=WEDNESDAY)
        assert time.monotonic() - started < MAX_SECONDS
        assert len(page["causes"]) == count and page["causes"][0]["now"] is None
        assert page["totals"]["close"] == page["totals"]["total"] == total, page["totals"]
    return pages


def main():
    with running_bank() as bank:
        for desk in DESKS:
            bank.set_up(desk, MONDAY)
        cancellations_in_a_deep_position(bank)
        cancellations_with_no_close(bank)
        a_flood_of_late_trades(bank)
        late_news_in_every_instrument(bank)

        before = [causes(bank, desk) for desk in DESKS]
        withdrawn = late_withdrawals(bank)
        bank.crash_and_restart()
        assert [causes(bank, desk) for desk in DESKS] == before
        assert {desk: causes(bank, desk, day=WEDNESDAY) for desk in withdrawn} == withdrawn


main()
