#!/usr/bin/env python3
"""Runs two copies of the built server on one database, with the largest inputs that it allows."""
import datetime
import json
import os
import subprocess
import time
import urllib.error
import urllib.parse
import urllib.request
from concurrent.futures import ThreadPoolExecutor
from decimal import Decimal

ADMIN = "the admin's token for this script"
PORTS = [int(os.environ["PORT"]), int(os.environ["PORT"]) + 1]
ISSUED = datetime.datetime.now(datetime.timezone.utc).date()
DAYS = range(-1827, 1828)
FROZEN_LINES = len([day for day in DAYS if day < 730])
PRICE = 10_000_000
LONG = 100


def call(token, path, body=None, copy=0, method=None):
    request = urllib.request.Request(
        f"http://127.0.0.1:{PORTS[copy]}{path}",
        None if body is None else json.dumps(body).encode(),
        {"authorization": f"Bearer {token}", "content-type": "application/json"},
        method=method,
    )
    try:
        with urllib.request.urlopen(request, timeout=60) as reply:
            return reply.status, json.load(reply, parse_float=Decimal)
    except urllib.error.HTTPError as refusal:
        return refusal.code, refusal.read()


def ok(token, path, body=None):
    began = time.monotonic()
    status, reply = call(token, path, body)
    assert status == (200 if body is None else 201), (path, status, reply)
    print(f"{time.monotonic() - began:.3f} s  {path}")
    return reply


def wait_until_up(port):
    for _ in range(300):
        try:
            return urllib.request.urlopen(f"http://127.0.0.1:{port}/healthz", timeout=5).close()
        except OSError:
            time.sleep(0.1)
    raise SystemExit("the server didn't start")


def hire(role):
    account = ok(ADMIN, "/accounts", {"name": role, "role": role})
    return ok(ADMIN, f"/accounts/{account['id']}/token", {})["token"]


def date(day):
    return str(ISSUED + datetime.timedelta(day))


def put(token, path, body):
    assert call(token, path, body, method="PUT") == (200, body), path


def pages(token, path, seconds=60, **query):
    """Yields the items of each page of a list, which has to come within `seconds`."""
    after = ""
    while after is not None:
        began = time.monotonic()
        page = ok(token, f"{path}?{urllib.parse.urlencode({**query, 'after': after})}")
        assert time.monotonic() - began < seconds
        yield page["items"]
        after = page.get("next")


def items(token, path, **options):
    return [item for page in pages(token, path, **options) for item in page]


def column(reply, field):
    return [line[field] for line in reply["lines"]]


def schedule(release, days, quantity):
    lines = [{"due_on": date(day), "quantity": quantity} for day in days]
    return {"release": release, "issued_on": date(0), "received": 0, "lines": lines}


class LargestAgreement:
    """An agreement with the longest periods and the highest prices."""

    def __init__(self, planner, shipping, reference):
        self.planner, self.shipping = planner, shipping
        self.terms = ok(planner, "/agreements", {
            "carmaker": "Aurora", "reference": reference, "part": "DISC-300", "currency": "EUR",
            "frozen_days": 730, "production_days": 730, "material_days": 730,
            "part_price": PRICE, "material_cost": PRICE,
        })
        self.path = f"/agreements/{self.terms['id']}"

    def get(self, name):
        return ok(self.shipping, f"{self.path}/{name}")

    def load(self, body):
        return ok(self.planner, f"{self.path}/schedules", body)

    def claims(self):
        return [claim["charge"]["amount"] for claim in self.get("claims")["items"]]

    def raise_and_ship(self):
        """Raises each line by 500, accepts the first increase, and ships 2,000."""
        self.load(schedule("1", DAYS, 273_000))
        raised = self.load(schedule("2", reversed(DAYS), 273_500))
        acceptance = {"schedule_id": raised["id"], "due_on": date(DAYS[0]), "quantity": 500}
        ok(self.planner, f"{self.path}/acceptances", acceptance)
        self.ship_every_note_twice()
        return raised

    def ship_every_note_twice(self):
        """Each of 200 notes goes to both copies at once, and every other one goes in two cases."""
        def send(n):
            note = str(n // 2).rjust(100, "n" if n % 4 == 3 else "N")
            body = {"delivery_note": note, "shipped_on": date(0), "quantity": 10}
            return call(self.shipping, f"{self.path}/dispatches", body, copy=n % 2)[0]

        with ThreadPoolExecutor(8) as pool:
            assert sorted(pool.map(send, range(400))) == [201] * 200 + [409] * 200

    def receive_and_take_back(self):
        received = schedule("received", DAYS, 273_500)
        received["lines"][0]["quantity"] -= 2000
        self.load({**received, "received": 2000})
        self.load({**schedule("taken back", DAYS, 273_500), "taken_back": 2000})

    def withdraw_all_after(self, schedule_id):
        for newest in self.get("schedules")["items"]:
            if newest["id"] > schedule_id and "withdrawn" not in newest:
                path = f"{self.path}/schedules/{newest['id']}/withdrawal"
                ok(self.planner, path, {"reason": "é" * 100})


def check_increases(planner, shipping):
    agreement = LargestAgreement(planner, shipping, "increases")
    assert sum(column(agreement.raise_and_ship(), "increase")) == 500 * FROZEN_LINES

    due = agreement.get("due")
    assert due["in_transit"] == 2000 and due["due"] == 273_500 * len(DAYS) - 2000
    overdue_days = (datetime.date.fromisoformat(due["today"]) - ISSUED).days - DAYS[0]
    assert due["late"] == 273_000 * overdue_days + 500 - 2000


def check_taking_back(planner, shipping):
    agreement = LargestAgreement(planner, shipping, "taking back")
    agreement.raise_and_ship()
    binding = column(agreement.get("due"), "binding")
    agreement.receive_and_take_back()
    assert column(agreement.get("due"), "binding") == binding


def check_cut_and_withdrawals(planner, shipping):
    agreement = LargestAgreement(planner, shipping, "cut")
    raised = agreement.raise_and_ship()
    binding = column(agreement.get("due"), "binding")
    agreement.receive_and_take_back()
    agreement.load(schedule("3", [], 0))
    owed = (273_500 * FROZEN_LINES - 2000) * PRICE
    assert agreement.get("compensation")["amount"] == owed
    assert agreement.claims() == [owed]

    agreement.withdraw_all_after(raised["id"])
    assert column(agreement.get("due"), "binding") == binding
    agreement.withdraw_all_after(0)
    assert agreement.claims() == [-owed, owed]
    assert call(planner, f"{agreement.path}/due")[0] == 404


def check_opening_quantity(planner, shipping):
    agreement = LargestAgreement(planner, shipping, "opening")
    agreement.raise_and_ship()
    agreement.withdraw_all_after(0)

    def set_opening(quantity):
        body = {"opening_quantity": quantity}
        return call(planner, f"{agreement.path}/opening-quantity", body, method="PUT")

    assert set_opening(999_999_999 - 1999)[0] == 409
    highest = {**agreement.terms, "opening_quantity": 999_997_999}
    assert set_opening(999_999_999 - 2000) == (200, highest)


def add_scheduled(planner, reference, days, quantity):
    agreement = call(planner, "/agreements", {
        "carmaker": "Borealis", "reference": reference, "part": "PAD-20", "currency": "EUR",
        "frozen_days": 14, "production_days": 28, "material_days": 56,
        "part_price": 12.5, "material_cost": 4,
    })[1]
    body = schedule("1", days, quantity)
    assert call(planner, f"/agreements/{agreement['id']}/schedules", body)[0] == 201
    return agreement["id"]


def check_many_agreements(planner, shipping):
    ids = [
        add_scheduled(planner, f"daily {n}", range(first, first + 120), 10)
        for n, first in enumerate([85] * 250 + [0] * 250)
    ]
    listed = pages(shipping, "/shipping-list", seconds=2, through=date(14))
    assert [[item["agreement_id"] for item in page] for page in listed] == [
        ids[250:350], ids[350:450], ids[450:]
    ]


def check_longest_lists(planner, shipping):
    """A page of the longest schedules, with a load on every day, and then on none."""
    with ThreadPoolExecutor(4) as pool:
        ids = list(pool.map(lambda n: add_scheduled(planner, f"long {n}", DAYS, 273_000), range(LONG)))

    def longest(_):
        listed = items(shipping, "/shipping-list", seconds=30, through=date(60))
        return [item for item in listed if item["agreement_id"] in ids]

    with ThreadPoolExecutor(8) as pool:
        for listed in pool.map(longest, range(8)):
            assert len(listed) == LONG
            for item in listed:
                loaded = sum(load["quantity"] for load in item["loads"])
                assert loaded == 273_000 * (61 - DAYS[0])

    # Monday is the only pickup day, and 500 of those in a row are closed.
    last_open = -ISSUED.weekday() - 7 * 280
    put(planner, "/closed-days", {"dates": [date(last_open + 7 * n) for n in range(1, 501)]})
    for id in ids:
        terms = {"transit_days": 90, "pack_size": 1_000_000, "pickup_days": ["mon"]}
        put(planner, f"/agreements/{id}/shipping-terms", terms)

    lines = ok(shipping, f"/agreements/{ids[0]}/due")["lines"]
    behind = sum(line["binding"] for line in lines if line["ship_by"] == date(last_open))
    assert behind == 273_000 * (last_open + 7 * 501 + 90 - DAYS[0])
    assert [(item["behind"], item["loads"]) for item in longest(0)] == [(behind, [])] * LONG


def check_prices(planner, shipping):
    """The largest cut that leaves the longest schedule, at prices from none to the highest."""
    path = f"/agreements/{add_scheduled(planner, 'repriced', [0], 999_999_999)}"
    ok(planner, f"{path}/schedules", schedule("2", DAYS, 1))

    def set_prices(price):
        body = {"part_price": price, "material_cost": price, "reason": "é" * 100}
        return call(planner, f"{path}/prices", body, copy=price % 2, method="PUT")[0]

    def oldest_first(name):
        return items(shipping, f"{path}/{name}")[::-1]

    began = time.monotonic()
    with ThreadPoolExecutor(8) as pool:
        assert list(pool.map(set_prices, range(1, 251))) == [200] * 250
    assert [set_prices(price) for price in (PRICE, 0, PRICE)] == [200] * 3
    print(f"{time.monotonic() - began:.3f} s  253 changes of prices")

    changes = oldest_first("price-changes")
    prices = [Decimal("12.50")] + [change["part_price"] for change in changes]
    assert sorted(prices[1:]) == [*range(251), PRICE, PRICE]
    assert [change["old_part_price"] for change in changes] == prices[:-1]

    canceled = 999_999_999 - len(DAYS)
    assert [claim["charge"]["amount"] for claim in oldest_first("claims")] == [
        (new - old) * canceled for old, new in zip([0] + prices, prices)
    ]
    assert ok(shipping, f"{path}/compensation")["amount"] == PRICE * canceled


servers = [
    subprocess.Popen(
        [os.environ["PROGRAM"]],
        env={**os.environ, "PORT": str(port), "ADMIN_TOKEN": ADMIN, "TIME_ZONE": "UTC"},
    )
    for port in PORTS
]
try:
    for port in PORTS:
        wait_until_up(port)
    staff = hire("planner"), hire("shipping")
    check_many_agreements(*staff)  # first, since it expects the shipping list to have no others
    check_increases(*staff)
    check_taking_back(*staff)
    check_cut_and_withdrawals(*staff)
    check_opening_quantity(*staff)
    check_longest_lists(*staff)
    check_prices(*staff)
finally:
    for server in servers:
        server.terminate()
    for server in servers:
        server.wait()
