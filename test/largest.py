#!/usr/bin/env python3
"""Runs the built server at its limits: full batches, a desk with all the instruments that it may
have, a sign-off while trades pour in, awkward fractions and long replies. Then it kills the server,
and checks that the reports are unchanged."""
import datetime
import http.client
import json
import os
import subprocess
import threading
import time
from concurrent.futures import ThreadPoolExecutor
from decimal import Decimal

INSTRUMENTS = 20_000
BATCH = 1_000
THURSDAY, FRIDAY, MONDAY, TUESDAY = "2026-01-01", "2026-01-02", "2026-01-05", "2026-01-06"
HUGE_DESKS = ["huge-1", "huge-2"]
READERS = 4
MAX_SLOWDOWN = 50


def start():
    settings = dict(os.environ, ADMIN_NAME="admin", ADMIN_PASSWORD="admin password")
    server = subprocess.Popen([os.environ["PROGRAM"]], env=settings, stdout=subprocess.PIPE)
    assert server.stdout.readline(), "the server didn't start"
    return server


def call(token, method, path, body=None, status=200):
    connection = http.client.HTTPConnection("127.0.0.1", int(os.environ["PORT"]), timeout=120)
    headers = {"content-type": "application/json"}
    if token:
        headers["authorization"] = f"Bearer {token}"
    connection.request(method, path, body and json.dumps(body), headers)
    reply = connection.getresponse()
    text = reply.read()
    assert reply.status == status, (method, path, reply.status, text[:300])
    return json.loads(text)


def log_in(name):
    return call(None, "POST", "/login", {"name": name, "password": f"{name} password"})["token"]


def open_bank():
    """Returns the tokens of the admin, a system and a controller."""
    admin = log_in("admin")
    for role in ["system", "controller"]:
        user = {"name": role, "password": f"{role} password", "role": role}
        call(admin, "POST", "/users", user, 201)
    return admin, log_in("system"), log_in("controller")


def weekdays(first, count):
    start_date = datetime.date.fromisoformat(first)
    dates = (start_date + datetime.timedelta(days) for days in range(2 * count + 2))
    return [str(date) for date in dates if date.weekday() < 5][:count]


def post(system, kind, items):
    for at in range(0, len(items), BATCH):
        call(system, "POST", f"/{kind}", {kind: items[at:at + BATCH]})


def sign_off(controller, desk, day, before_signing=lambda: None):
    path = f"/desks/{desk}/days/{day}"
    revision = call(controller, "GET", path)["revision"]
    before_signing()
    return call(controller, "POST", f"{path}/sign-off?revision={revision}", status=201)


def name(number):
    return f"{number:064}"


def trade(number, desk, instrument, date, side="buy", quantity=3, price=10):
    return dict(id=name(number), desk=desk, instrument=name(instrument), date=date, side=side,
                quantity=quantity, price=price, time="09:30:00.125")


def balances(report):
    amounts = {part: int(amount.replace(".", "")) for part, amount in report["to_date"].items()}
    return amounts["realized"] + amounts["unrealized"] == amounts["cash"] + amounts["value"]


def widest_desk(system, controller):
    count = 10 * INSTRUMENTS
    post(system, "trades", [trade(i, "wide", i % INSTRUMENTS, MONDAY) for i in range(count)])
    one_more = {"trades": [trade(count, "wide", INSTRUMENTS, MONDAY)]}
    assert call(system, "POST", "/trades", one_more, 409)["error"] == "too_many_instruments"
    closes = [dict(instrument=name(i), date=MONDAY, price=11) for i in range(INSTRUMENTS)]
    post(system, "prices", closes)

    # These trades are for Tuesday, at Monday's close, so they make no profit.
    later = [trade(count + i, "wide", i, TUESDAY, price=11) for i in range(INSTRUMENTS)]
    poster = threading.Thread(target=post, args=(system, "trades", later))
    signed = sign_off(controller, "wide", MONDAY, before_signing=poster.start)
    poster.join()
    assert Decimal(signed["profit"]["trading"]) == 3 * count

    splits = [dict(instrument=name(i), date=TUESDAY, ratio=1.5) for i in range(INSTRUMENTS)]
    post(system, "splits", splits)
    post(system, "cancellations", [{"id": each["id"]} for each in later])
    post(system, "cancellations", [{"id": name(i)} for i in range(BATCH)])
    tuesday = call(controller, "GET", f"/desks/wide/days/{TUESDAY}")
    assert tuesday["profit"] == dict(market="0.00", trading="0.00", corrections="-3000.00",
                                     total="-3000.00"), tuesday["profit"]
    assert balances(tuesday)
    assert len(call(controller, "GET", f"/days/{TUESDAY}/stale-prices")["positions"]) == INSTRUMENTS
    assert len(call(controller, "GET", f"/desks/wide/trades?limit={BATCH}")["trades"]) == BATCH


def awkward_numbers(system, controller):
    huge = "9" * 32
    trades = [
        trade(1_000_000 + i, "odd", 99_999, MONDAY, "sell" if i % 3 == 0 else "buy",
              f"{huge[:26]}/{10_000 - i}", huge)
        for i in range(BATCH)
    ]
    post(system, "trades", trades)
    post(system, "prices", [dict(instrument=name(99_999), date=MONDAY, price="1/9973")])
    post(system, "splits", [dict(instrument=name(99_999), date=TUESDAY, ratio=huge)])
    sign_off(controller, "odd", MONDAY)
    tuesday = call(controller, "GET", f"/desks/odd/days/{TUESDAY}")
    assert tuesday["profit"]["total"] == "0.00" and balances(tuesday)


def exponents(system):
    """Python writes these floats with exponents. A huge one is refused without being worked out."""
    closes = [dict(instrument=name(200_000 + i), date=MONDAY, price=[5e-05, 1e31][i % 2])
              for i in range(BATCH)]
    assert call(system, "POST", "/prices", {"prices": closes})["recorded"] == BATCH
    for price in ["1e999999999", "1e-999999999", "1e" + "9" * 30]:
        huge = {"prices": [dict(close, price=price) for close in closes]}
        started = time.monotonic()
        assert call(system, "POST", "/prices", huge, 400)["field"] == "prices[0].price"
        assert time.monotonic() - started < 1


def longest_quantities(admin, system, controller):
    """A full batch, in which each quantity is as long as it may be and needs all of its splits."""
    call(admin, "PUT", "/desks/long", {"first_day": MONDAY})
    post(system, "splits", [dict(instrument=name(300_000), date=date, ratio="1.012345679")
                            for date in weekdays("2025-01-01", 111)])
    digits = str(7**1_200)[:990]
    trades = [trade(5_000_000 + i, "long", 300_000, MONDAY, quantity=f"1.{digits}{i:07}1")
              for i in range(BATCH)]
    post(system, "trades", trades)
    assert len(call(controller, "GET", f"/desks/long/trades?limit={BATCH}")["trades"]) == BATCH
    sign_off(controller, "long", MONDAY)


def many_denominators(system, controller):
    """Saving these lots adds up their shares, which has to fit the CPU limit on a change."""
    trades = [trade(3_000_000 + i, "parts", 0, MONDAY, quantity=f"1/{1 + i % 10_000}")
              for i in range(20_000)]
    post(system, "trades", trades)
    sign_off(controller, "parts", MONDAY)


def busy_day_of_fractions(system, controller):
    """The shares come to a fraction with over 4,000 digits, to which every trade is added."""
    trades = [trade(4_000_000 + i, "busy", 0, MONDAY, quantity=f"1/{1 + i % 10_000}")
              for i in range(400_000)]
    post(system, "trades", trades)
    sign_off(controller, "busy", MONDAY)


def fractions_keep_pace(admin, system, controller):
    """However a desk trades, odd fractions take a bounded multiple of the time that halves do."""
    count = 20_000
    ways = {
        "buying": lambda i: ("buy", 1),
        "selling-short": lambda i: ("sell", 1),
        "turning-over": lambda i: ("sell", 1) if i % 3 == 2 else ("buy", 1),
        "closing-all-at-once": lambda i: ("sell", 10**9) if i == count - 1 else ("buy", 1),
        "nibbling-one-lot": lambda i: ("buy", 10**9) if i == 0 else ("sell", 1),
    }

    def seconds_to_report(desk, way, denominator):
        call(admin, "PUT", f"/desks/{desk}", {"first_day": MONDAY})
        trades = [
            dict(trade(i, desk, 0, MONDAY, side, f"{size}/{denominator(i)}"), id=f"{desk}-{i}")
            for i, (side, size) in enumerate(map(way, range(count)))
        ]
        post(system, "trades", trades)
        times = []
        for _ in range(3):
            started = time.monotonic()
            call(controller, "GET", f"/desks/{desk}/days/{MONDAY}")
            times.append(time.monotonic() - started)
        return min(times)

    slowdowns = {
        label: round(seconds_to_report(f"{label}-odd", way, lambda i: 10_000 - i % 9_999)
                     / seconds_to_report(f"{label}-halves", way, lambda i: 2))
        for label, way in ways.items()
    }
    assert max(slowdowns.values()) <= MAX_SLOWDOWN, slowdowns


def growing_replies(system, controller):
    """Replies grow by a quarter at a time, and several are asked for at once, so that whatever the
    machine's speed, some request is likely to reach the CPU limit just as it has read the books."""
    huge = "9" * 32
    post(system, "prices", [dict(instrument=name(100_000 + i), date=THURSDAY, price="7" * 32)
                            for i in range(INSTRUMENTS)])
    trades = [
        trade(2_000_000 + number * INSTRUMENTS + i, desk, 100_000 + i, THURSDAY, "buy", huge, huge)
        for number, desk in enumerate(HUGE_DESKS) for i in range(INSTRUMENTS)
    ]
    thursday = f"/desks/{HUGE_DESKS[0]}/days/{THURSDAY}"
    friday = f"/days/{FRIDAY}/stale-prices"
    count = 0
    while count < len(trades):
        more = trades[count:count + max(count // 4, BATCH)]
        post(system, "trades", more)
        count += len(more)
        with ThreadPoolExecutor(2 * READERS) as pool:
            days = [pool.submit(call, controller, "GET", thursday) for _ in range(READERS)]
            stale = [pool.submit(call, controller, "GET", friday) for _ in range(READERS)]
        assert all(len(each.result()["lines"]) == min(count, INSTRUMENTS) for each in days)
        assert all(len(each.result()["positions"]) == count for each in stale)

    lines = days[0].result()["lines"]
    assert all(map(balances, lines))
    sign_off(controller, HUGE_DESKS[0], THURSDAY)
    assert call(controller, "GET", thursday)["lines"] == lines


def reports(controller):
    return [call(controller, "GET", f"/desks/{desk}/days/{day}")
            for desk in ["wide", "odd", "parts"] for day in [MONDAY, TUESDAY]]


def main():
    server = start()
    try:
        admin, system, controller = open_bank()
        for desk in ["wide", "odd", "parts", "busy"]:
            call(admin, "PUT", f"/desks/{desk}", {"first_day": MONDAY})
        for desk in HUGE_DESKS:
            call(admin, "PUT", f"/desks/{desk}", {"first_day": THURSDAY})
        widest_desk(system, controller)
        awkward_numbers(system, controller)
        exponents(system)
        longest_quantities(admin, system, controller)
        many_denominators(system, controller)
        fractions_keep_pace(admin, system, controller)
        busy_day_of_fractions(system, controller)
        growing_replies(system, controller)

        before = reports(controller)
        server.kill()
        server.wait()
        server = start()
        assert reports(controller) == before
        server.terminate()
        assert server.wait(60) == 0
    finally:
        server.kill()


if __name__ == "__main__":
    main()
