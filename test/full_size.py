#!/usr/bin/env python3
"""Runs two copies of the built server on one database, with the largest inputs that it allows."""
import datetime
import json
import os
import subprocess
import time
import urllib.error
import urllib.request
from concurrent.futures import ThreadPoolExecutor
from decimal import Decimal

ADMIN = "the admin's token for this script"
PORTS = [int(os.environ["PORT"]), int(os.environ["PORT"]) + 1]
ISSUED = datetime.datetime.now(datetime.timezone.utc).date()
DAYS = range(-1827, 1828)
PRICE = 10_000_000


def call(token, path, body=None, copy=0):
    request = urllib.request.Request(
        f"http://127.0.0.1:{PORTS[copy]}{path}",
        None if body is None else json.dumps(body).encode(),
        {"authorization": f"Bearer {token}", "content-type": "application/json"},
    )
    try:
        with urllib.request.urlopen(request, timeout=60) as reply:
            return reply.status, json.load(reply, parse_float=Decimal)
    except urllib.error.HTTPError as refusal:
        return refusal.code, refusal.read()


def ok(token, path, body=None):
    began = time.monotonic()
    status, reply = call(token, path, body)
    assert status == (200 if body is None else 201), (path, status, reply)
    print(f"{time.monotonic() - began:.3f} s  {path}")
    return reply


def wait_until_up(port):
    for _ in range(300):
        try:
            return urllib.request.urlopen(f"http://127.0.0.1:{port}/healthz", timeout=5).close()
        except OSError:
            time.sleep(0.1)
    raise SystemExit("the server didn't start")


def hire(role):
    account = ok(ADMIN, "/accounts", {"name": role, "role": role})
    return ok(ADMIN, f"/accounts/{account['id']}/token", {})["token"]


def date(day):
    return str(ISSUED + datetime.timedelta(day))


def check():
    planner, shipping = hire("planner"), hire("shipping")
    agreement = ok(planner, "/agreements", {
        "carmaker": "Aurora", "reference": "SA-1", "part": "DISC-300", "currency": "EUR",
        "frozen_days": 730, "production_days": 730, "material_days": 730,
        "part_price": PRICE, "material_cost": PRICE,
    })
    path = f"/agreements/{agreement['id']}"

    def load(release, days, quantity, received=0):
        lines = [{"due_on": date(day), "quantity": quantity} for day in days]
        if received:
            lines[0]["quantity"] -= received
        body = {"release": release, "issued_on": date(0), "received": received, "lines": lines}
        return ok(planner, f"{path}/schedules", body)

    load("1", DAYS, 273_000)
    raised = load("2", reversed(DAYS), 273_500)
    frozen = [day for day in DAYS if day < 730]
    assert sum(line["increase"] for line in raised["lines"]) == 500 * len(frozen)
    acceptance = {"schedule_id": raised["id"], "due_on": date(DAYS[0]), "quantity": 500}
    ok(planner, f"{path}/acceptances", acceptance)

    # Each delivery note goes to both copies at once, and every other one goes in two cases.
    def ship(n):
        note = str(n // 2).rjust(100, "n" if n % 4 == 3 else "N")
        body = {"delivery_note": note, "shipped_on": date(0), "quantity": 10}
        return call(shipping, f"{path}/dispatches", body, copy=n % 2)[0]

    with ThreadPoolExecutor(8) as pool:
        assert sorted(pool.map(ship, range(400))) == [201] * 200 + [409] * 200

    due = ok(shipping, f"{path}/due")
    assert due["in_transit"] == 2000 and due["due"] == 273_500 * len(DAYS) - 2000
    overdue_days = (datetime.date.fromisoformat(due["today"]) - ISSUED).days - DAYS[0]
    assert due["late"] == 273_000 * overdue_days + 500 - 2000

    load("received", DAYS, 273_500, received=2000)
    load("taken back", DAYS, 273_500)
    assert [line["binding"] for line in ok(shipping, f"{path}/due")["lines"]] == [
        line["binding"] for line in due["lines"]
    ]

    load("3", [], 0)
    owed = (273_500 * len(frozen) - 2000) * PRICE
    assert ok(planner, f"{path}/compensation")["amount"] == owed
    assert [claim["charge"]["amount"] for claim in ok(planner, f"{path}/claims")["items"]] == [owed]

    # The list has the newest first, so this withdraws them all.
    for schedule in ok(planner, f"{path}/schedules")["items"]:
        if schedule["id"] == raised["id"]:
            assert [line["binding"] for line in ok(shipping, f"{path}/due")["lines"]] == [
                line["binding"] for line in due["lines"]
            ]
        ok(planner, f"{path}/schedules/{schedule['id']}/withdrawal", {"reason": "é" * 100})

    claims = ok(planner, f"{path}/claims")["items"]
    assert [claim["charge"]["amount"] for claim in claims] == [-owed, owed]
    assert call(planner, f"{path}/due")[0] == 404


servers = [
    subprocess.Popen(
        [os.environ["PROGRAM"]],
        env={**os.environ, "PORT": str(port), "ADMIN_TOKEN": ADMIN, "TIME_ZONE": "UTC"},
    )
    for port in PORTS
]
try:
    for port in PORTS:
        wait_until_up(port)
    check()
finally:
    for server in servers:
        server.terminate()
    for server in servers:
        server.wait()
