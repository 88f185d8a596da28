#!/usr/bin/env python3
"""Runs the built server with many causes, and with causes in large positions. Then it kills the
server, and checks that they're unchanged."""
import time

from largest import (BATCH, INSTRUMENTS, MONDAY, TUESDAY, call, name, open_bank, post, sign_off,
                     start, trade)

DESKS = ["deep", "unpriced", "flooded", "wide"]
MAX_SECONDS = 10
WEDNESDAY = "2026-01-07"


def causes(controller, desk, query="", day=TUESDAY):
    return call(controller, "GET", f"/desks/{desk}/days/{day}/corrections?limit={BATCH}{query}")


def explain_and_sign(controller, desk, **totals):
    page = causes(controller, desk)
    assert len(page["causes"]) == BATCH and page["next"]
    assert {kind: amount for kind, amount in page["totals"].items() if amount != "0.00"} == totals, \
        page["totals"]
    assert sign_off(controller, desk, TUESDAY)["profit"]["corrections"] == totals["total"]


def cancellations_in_a_deep_position(system, controller):
    post(system, "trades", [trade(i, "deep", 0, MONDAY) for i in range(400_000)])
    post(system, "prices", [dict(instrument=name(0), date=MONDAY, price=11)])
    sign_off(controller, "deep", MONDAY)

    started = time.monotonic()
    post(system, "cancellations", [{"id": name(i * 80)} for i in range(5_000)])
    explain_and_sign(controller, "deep", cancellation="-15000.00", total="-15000.00")
    assert time.monotonic() - started < MAX_SECONDS


def cancellations_with_no_close(system, controller):
    """Each one moves a sale from a purchase at 10 to one at 12."""
    first, count = 1_000_000, 50_000
    ways = [("buy", 10), ("buy", 12), ("sell", 13)]
    post(system, "trades", [trade(first + at * count + i, "unpriced", 1, MONDAY, side, price=price)
                            for at, (side, price) in enumerate(ways) for i in range(count)])
    sign_off(controller, "unpriced", MONDAY)
    post(system, "cancellations", [{"id": name(first + i * 10)} for i in range(5_000)])
    explain_and_sign(controller, "unpriced", cancellation="-30000.00", total="-30000.00")


def a_flood_of_late_trades(system, controller):
    post(system, "prices", [dict(instrument=name(2), date=MONDAY, price=11)])
    sign_off(controller, "flooded", MONDAY)
    post(system, "trades", [trade(2_000_000 + i, "flooded", 2, MONDAY) for i in range(200_000)])
    explain_and_sign(controller, "flooded", trade="600000.00", total="600000.00")
    second = causes(controller, "flooded", f"&from={causes(controller, 'flooded')['next']}")
    assert second["causes"][0]["id"] == name(2_000_000 + BATCH)


def late_news_in_every_instrument(system, controller):
    held = range(100_000, 100_000 + INSTRUMENTS)
    post(system, "trades", [trade(3_000_000 + i, "wide", i, "2026-01-02") for i in held])
    sign_off(controller, "wide", MONDAY)
    post(system, "prices", [dict(instrument=name(i), date=MONDAY, price=11) for i in held])
    post(system, "splits", [dict(instrument=name(i), date=MONDAY, ratio=2) for i in held])
    explain_and_sign(controller, "wide", close="60000.00", split="660000.00", total="720000.00")


def late_withdrawals(system, controller):
    """Every instrument of the wide desk loses its only close. The deep one's comes and goes, and
    each time that it goes, 395,000 lots are worth what they cost."""
    held = range(100_000, 100_000 + INSTRUMENTS)
    post(system, "withdrawals", [dict(instrument=name(i), date=MONDAY) for i in held])
    for _ in range(100):
        post(system, "prices", [dict(instrument=name(0), date=MONDAY, price=11)])
        post(system, "withdrawals", [dict(instrument=name(0), date=MONDAY)])

    pages = {}
    for desk, count, total in [("wide", BATCH, "-720000.00"), ("deep", 199, "-1185000.00")]:
        started = time.monotonic()
        page = pages[desk] = causes(controller, desk, day=WEDNESDAY)
        assert time.monotonic() - started < MAX_SECONDS
        assert len(page["causes"]) == count and page["causes"][0]["now"] is None
        assert page["totals"]["close"] == page["totals"]["total"] == total, page["totals"]
    return pages


def main():
    server = start()
    try:
        admin, system, controller = open_bank()
        for desk in DESKS:
            call(admin, "PUT", f"/desks/{desk}", {"first_day": MONDAY})
        cancellations_in_a_deep_position(system, controller)
        cancellations_with_no_close(system, controller)
        a_flood_of_late_trades(system, controller)
        late_news_in_every_instrument(system, controller)

        before = [causes(controller, desk) for desk in DESKS]
        withdrawn = late_withdrawals(system, controller)
        server.kill()
        server.wait()
        server = start()
        assert [causes(controller, desk) for desk in DESKS] == before
        assert {desk: causes(controller, desk, day=WEDNESDAY) for desk in withdrawn} == withdrawn
    finally:
        server.kill()


main()
