#!/usr/bin/env python3
"""Runs two copies of the built server on one database, with the largest inputs that it allows."""
import datetime
import json
import os
import subprocess
import time
import urllib.error
import urllib.request
from concurrent.futures import ThreadPoolExecutor
from decimal import Decimal

ADMIN = "the admin's token for this script"
PORTS = [int(os.environ["PORT"]), int(os.environ["PORT"]) + 1]
ISSUED = datetime.datetime.now(datetime.timezone.utc).date()
DAYS = range(-1827, 1828)
PRICE = 10_000_000
LONG = 100


def call(token, path, body=None, copy=0, method=None):
    request = urllib.request.Request(
        f"http://127.0.0.1:{PORTS[copy]}{path}",
        None if body is None else json.dumps(body).encode(),
        {"authorization": f"Bearer {token}", "content-type": "application/json"},
        method=method,
    )
    try:
        with urllib.request.urlopen(request, timeout=60) as reply:
            return reply.status, json.load(reply, parse_float=Decimal)
    except urllib.error.HTTPError as refusal:
        return refusal.code, refusal.read()


def ok(token, path, body=None):
    began = time.monotonic()
    status, reply = call(token, path, body)
    assert status == (200 if body is None else 201), (path, status, reply)
    print(f"{time.monotonic() - began:.3f} s  {path}")
    return reply


def wait_until_up(port):
    for _ in range(300):
        try:
            return urllib.request.urlopen(f"http://127.0.0.1:{port}/healthz", timeout=5).close()
        except OSError:
            time.sleep(0.1)
    raise SystemExit("the server didn't start")


def hire(role):
    account = ok(ADMIN, "/accounts", {"name": role, "role": role})
    return ok(ADMIN, f"/accounts/{account['id']}/token", {})["token"]


def date(day):
    return str(ISSUED + datetime.timedelta(day))


def check_one_agreement(planner, shipping):
    agreement = ok(planner, "/agreements", {
        "carmaker": "Aurora", "reference": "SA-1", "part": "DISC-300", "currency": "EUR",
        "frozen_days": 730, "production_days": 730, "material_days": 730,
        "part_price": PRICE, "material_cost": PRICE,
    })
    path = f"/agreements/{agreement['id']}"

    def load(release, days, quantity, received=0, taken_back=0):
        lines = [{"due_on": date(day), "quantity": quantity} for day in days]
        if received:
            lines[0]["quantity"] -= received
        body = {"release": release, "issued_on": date(0), "received": received, "lines": lines}
        return ok(planner, f"{path}/schedules", {**body, "taken_back": taken_back})

    load("1", DAYS, 273_000)
    raised = load("2", reversed(DAYS), 273_500)
    frozen = [day for day in DAYS if day < 730]
    assert sum(line["increase"] for line in raised["lines"]) == 500 * len(frozen)
    acceptance = {"schedule_id": raised["id"], "due_on": date(DAYS[0]), "quantity": 500}
    ok(planner, f"{path}/acceptances", acceptance)

    # Each delivery note goes to both copies at once, and every other one goes in two cases.
    def ship(n):
        note = str(n // 2).rjust(100, "n" if n % 4 == 3 else "N")
        body = {"delivery_note": note, "shipped_on": date(0), "quantity": 10}
        return call(shipping, f"{path}/dispatches", body, copy=n % 2)[0]

    with ThreadPoolExecutor(8) as pool:
        assert sorted(pool.map(ship, range(400))) == [201] * 200 + [409] * 200

    due = ok(shipping, f"{path}/due")
    assert due["in_transit"] == 2000 and due["due"] == 273_500 * len(DAYS) - 2000
    overdue_days = (datetime.date.fromisoformat(due["today"]) - ISSUED).days - DAYS[0]
    assert due["late"] == 273_000 * overdue_days + 500 - 2000

    load("received", DAYS, 273_500, received=2000)
    load("taken back", DAYS, 273_500, taken_back=2000)
    assert [line["binding"] for line in ok(shipping, f"{path}/due")["lines"]] == [
        line["binding"] for line in due["lines"]
    ]

    load("3", [], 0)
    owed = (273_500 * len(frozen) - 2000) * PRICE
    assert ok(planner, f"{path}/compensation")["amount"] == owed
    assert [claim["charge"]["amount"] for claim in ok(planner, f"{path}/claims")["items"]] == [owed]

    # The list has the newest first, so this withdraws them all.
    for schedule in ok(planner, f"{path}/schedules")["items"]:
        if schedule["id"] == raised["id"]:
            assert [line["binding"] for line in ok(shipping, f"{path}/due")["lines"]] == [
                line["binding"] for line in due["lines"]
            ]
        ok(planner, f"{path}/schedules/{schedule['id']}/withdrawal", {"reason": "é" * 100})

    claims = ok(planner, f"{path}/claims")["items"]
    assert [claim["charge"]["amount"] for claim in claims] == [-owed, owed]
    assert call(planner, f"{path}/due")[0] == 404

    def set_opening(quantity):
        return call(planner, f"{path}/opening-quantity", {"opening_quantity": quantity}, method="PUT")

    assert set_opening(999_999_999 - 1999)[0] == 409
    assert set_opening(999_999_999 - 2000) == (200, {**agreement, "opening_quantity": 999_997_999})


def put(token, path, body):
    assert call(token, path, body, method="PUT") == (200, body), path


def add_scheduled(planner, reference, days, quantity):
    agreement = call(planner, "/agreements", {
        "carmaker": "Borealis", "reference": reference, "part": "PAD-20", "currency": "EUR",
        "frozen_days": 14, "production_days": 28, "material_days": 56,
        "part_price": 12.5, "material_cost": 4,
    })[1]
    lines = [{"due_on": date(day), "quantity": quantity} for day in days]
    body = {"release": "1", "issued_on": date(0), "received": 0, "lines": lines}
    assert call(planner, f"/agreements/{agreement['id']}/schedules", body)[0] == 201
    return agreement["id"]


def list_pages(token, through, seconds, after=""):
    """Returns each page of the shipping list, which has to come within `seconds`."""
    pages = []
    while after is not None:
        began = time.monotonic()
        pages.append(ok(token, f"/shipping-list?through={date(through)}&after={after}"))
        assert time.monotonic() - began < seconds
        after = pages[-1].get("next")
    return pages


def check_many_agreements(planner, shipping):
    ids = [
        add_scheduled(planner, f"daily {n}", range(first, first + 120), 10)
        for n, first in enumerate([85] * 250 + [0] * 250)
    ]
    pages = list_pages(shipping, 14, seconds=2)
    assert [[item["agreement_id"] for item in page["items"]] for page in pages] == [
        ids[250:350], ids[350:450], ids[450:]
    ]


def check_longest_lists(planner, shipping):
    """A page of the longest schedules, with a load on every day, and then on none."""
    with ThreadPoolExecutor(4) as pool:
        ids = list(pool.map(lambda n: add_scheduled(planner, f"long {n}", DAYS, 273_000), range(LONG)))

    def longest(_):
        items = [item for page in list_pages(shipping, 60, seconds=30) for item in page["items"]]
        return [item for item in items if item["agreement_id"] in ids]

    with ThreadPoolExecutor(8) as pool:
        for items in pool.map(longest, range(8)):
            assert len(items) == LONG
            for item in items:
                loaded = sum(load["quantity"] for load in item["loads"])
                assert loaded == 273_000 * (61 - DAYS[0])

    # Monday is the only pickup day, and 500 of those in a row are closed.
    last_open = -ISSUED.weekday() - 7 * 280
    put(planner, "/closed-days", {"dates": [date(last_open + 7 * n) for n in range(1, 501)]})
    for id in ids:
        terms = {"transit_days": 90, "pack_size": 1_000_000, "pickup_days": ["mon"]}
        put(planner, f"/agreements/{id}/shipping-terms", terms)

    lines = ok(shipping, f"/agreements/{ids[0]}/due")["lines"]
    behind = sum(line["binding"] for line in lines if line["ship_by"] == date(last_open))
    assert behind == 273_000 * (last_open + 7 * 501 + 90 - DAYS[0])
    assert [(item["behind"], item["loads"]) for item in longest(0)] == [(behind, [])] * LONG


def check_prices(planner, shipping):
    """The largest cut that leaves the longest schedule, at prices from none to the highest."""
    path = f"/agreements/{add_scheduled(planner, 'repriced', [0], 999_999_999)}"
    lines = [{"due_on": date(day), "quantity": 1} for day in DAYS]
    body = {"release": "2", "issued_on": date(0), "received": 0, "lines": lines}
    ok(planner, f"{path}/schedules", body)

    def set_prices(price):
        body = {"part_price": price, "material_cost": price, "reason": "é" * 100}
        return call(planner, f"{path}/prices", body, copy=price % 2, method="PUT")[0]

    def oldest_first(name):
        items, after = [], ""
        while after is not None:
            page = ok(shipping, f"{path}/{name}?after={after}")
            items, after = items + page["items"], page.get("next")
        return items[::-1]

    began = time.monotonic()
    with ThreadPoolExecutor(8) as pool:
        assert list(pool.map(set_prices, range(1, 251))) == [200] * 250
    assert [set_prices(price) for price in (PRICE, 0, PRICE)] == [200] * 3
    print(f"{time.monotonic() - began:.3f} s  253 changes of prices")

    changes = oldest_first("price-changes")
    prices = [Decimal("12.50")] + [change["part_price"] for change in changes]
    assert sorted(prices[1:]) == [*range(251), PRICE, PRICE]
    assert [change["old_part_price"] for change in changes] == prices[:-1]

    canceled = 999_999_999 - len(DAYS)
    assert [claim["charge"]["amount"] for claim in oldest_first("claims")] == [
        (new - old) * canceled for old, new in zip([0] + prices, prices)
    ]
    assert ok(shipping, f"{path}/compensation")["amount"] == PRICE * canceled


servers = [
    subprocess.Popen(
        [os.environ["PROGRAM"]],
        env={**os.environ, "PORT": str(port), "ADMIN_TOKEN": ADMIN, "TIME_ZONE": "UTC"},
    )
    for port in PORTS
]
try:
    for port in PORTS:
        wait_until_up(port)
    staff = hire("planner"), hire("shipping")
    check_one_agreement(*staff)
    check_many_agreements(*staff)
    check_longest_lists(*staff)
    check_prices(*staff)
finally:
    for server in servers:
        server.terminate()
    for server in servers:
        server.wait()
