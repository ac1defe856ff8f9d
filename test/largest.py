#!/usr/bin/env python3
"""Sends the largest requests that the limits allow, and races two copies of the server."""
import datetime
import json
import os
import secrets
import subprocess
import time
import urllib.error
import urllib.request
from concurrent.futures import ThreadPoolExecutor

TOKEN = secrets.token_hex(16)
PORTS = [int(os.environ["PORT"]), int(os.environ["PORT"]) + 1]
LONGEST_NAME = "\U0001f9f1" * 100


def call(method, path, body=None, port=PORTS[0]):
    request = urllib.request.Request(
        f"http://127.0.0.1:{port}{path}",
        method=method,
        data=None if body is None else json.dumps(body).encode(),
        headers={"authorization": f"Bearer {TOKEN}", "content-type": "application/json"},
    )
    try:
        with urllib.request.urlopen(request, timeout=60) as reply:
            has_json = path != "/healthz" and reply.status != 204
            return reply.status, json.loads(reply.read()) if has_json else None
    except urllib.error.HTTPError as refusal:
        return refusal.code, refusal.read()


def ok(method, path, body=None):
    status, reply = call(method, path, body)
    assert status in (200, 201), (method, path, status, reply)
    return reply


def wait_until_up(port):
    for _ in range(600):
        try:
            if call("GET", "/healthz", port=port)[0] == 200:
                return
        except OSError:
            pass
        time.sleep(0.1)
    raise AssertionError("the server didn't start")


def add_batch(made_on, pallets):
    body = {"made_on": made_on, "grade_id": 1, "cement_delivery_id": 1, "pallets": pallets}
    return [pallet["id"] for pallet in ok("POST", "/batches", body)["pallets"]]


def shipment(pallet_ids, blocks):
    lines = [{"pallet_id": each, "grade_id": 1, "blocks": blocks} for each in pallet_ids]
    return {"site_id": 1, "lines": lines}


def check():
    bands = [{"from_celsius": i / 10, "percent_per_day": 100} for i in range(200)]
    ok("PUT", "/curing-table", {"bands": bands, "expected_celsius": 10})
    ok("POST", "/grades", {"name": LONGEST_NAME, "min_mpa": 7})
    ok("POST", "/sites", {"customer": LONGEST_NAME, "name": LONGEST_NAME})
    ok("POST", "/cement-deliveries", {
        "supplier": LONGEST_NAME, "docket": LONGEST_NAME,
        "kilograms": 100_000_000, "delivered_on": "2000-01-01",
    })

    # These batches are as old as any can be, and only cured two days ago.
    day = datetime.datetime.now(datetime.timezone.utc).date() - datetime.timedelta(days=2)
    ok("PUT", f"/temperatures/{day}", {"celsius": 10})
    full = {"blocks": 100_000, "location": LONGEST_NAME}
    singles = [add_batch("2000-01-01", [full])[0] for _ in range(100)]
    largest = add_batch("2000-01-01", [full] * 500)
    ok("POST", "/tests", {"pallet_id": largest[0], "strengths_mpa": [500] * 100})
    assert [batch["status"] for batch in ok("GET", "/batches")["items"]] == ["ready"] * 100
    ok("POST", "/shipments", shipment(singles, 100_000))

    def load_lorry(i):
        return call("POST", "/shipments", shipment([largest[1]], 30_000), PORTS[i % 2])[0]

    with ThreadPoolExecutor(8) as pool:
        statuses = sorted(pool.map(load_lorry, range(8)))
    assert statuses == [201] * 3 + [409] * 5, statuses

    ok("POST", "/tests", {"pallet_id": largest[0], "strengths_mpa": [6]})
    shipped = 100 * 100_000 + 90_000
    in_stock = 600 * 100_000 - shipped - 101
    holds = ok("GET", "/holds")
    assert (holds["in_yard"], holds["at_sites"]) == (in_stock, shipped)
    assert ok("GET", "/stock")["blocks"] == {
        "made": 600 * 100_000, "in_stock": in_stock, "shipped": shipped, "tested": 101, "broken": 0,
    }

    check_corrections(singles)
    check_recall(singles, largest)


def check_corrections(singles):
    """Shipment 1 is the largest, and is held. It goes round eight more sites, and back to site 1."""
    sites = [ok("POST", "/sites", {"customer": "Byrne", "name": str(i)})["id"] for i in range(8)]

    def correct(site):
        body = {"site_id": site, "reason": LONGEST_NAME}
        return call("PUT", "/shipments/1/site", body, PORTS[site % 2])[0]

    with ThreadPoolExecutor(8) as pool:
        assert list(pool.map(correct, sites)) == [200] * 8

    moved = ok("GET", "/shipments")["items"][-1]
    assert moved["lines"] == shipment(singles, 100_000)["lines"]
    visited = [each["to_site_id"] for each in moved["corrections"]]
    assert sorted(visited) == sites and moved["site_id"] == visited[-1]
    assert [each["from_site_id"] for each in moved["corrections"]] == [1] + visited[:-1]
    assert [(site["id"], site["blocks"]) for site in ok("GET", "/holds")["sites"]] == [
        (1, 90_000), (visited[-1], 100 * 100_000),
    ]
    assert correct(1) == 200


def check_recall(singles, largest):
    """Everything is held, and the site has all 100,000 of each single pallet."""
    ok("POST", "/grades", {"name": "light", "min_mpa": 3.5})
    record = {"site_id": 1, "reason": LONGEST_NAME}
    for _ in range(100):
        lines = [{"pallet_id": each, "grade_id": 1, "blocks": 1000} for each in singles]
        ok("POST", "/regrades", {**record, "to_grade_id": 2, "lines": lines})
        lines = [{"pallet_id": each, "grade_id": 2, "sound": 999, "broken": 1} for each in singles]
        ok("POST", "/returns", {**record, "lines": lines})
    for path in ["/returns", "/regrades"]:
        assert [len(each["lines"]) for each in ok("GET", path)["items"]] == [100] * 100

    status, refusal = call("PUT", "/shipments/1/site", {"site_id": 2, "reason": "too late"})
    assert (status, json.loads(refusal)["code"]) == (409, "not_at_site")

    def unload_lorry(i):
        line = {"pallet_id": largest[1], "grade_id": 1, "sound": 40_000, "broken": 0}
        return call("POST", "/returns", {**record, "lines": [line]}, PORTS[i % 2])[0]

    with ThreadPoolExecutor(8) as pool:
        statuses = sorted(pool.map(unload_lorry, range(8)))
    assert statuses == [201] * 2 + [409] * 6, statuses
    assert ok("GET", "/sites/1/blocks")["blocks"] == 10_000

    in_stock = 500 * 100_000 - 10_000 - 101
    assert ok("POST", "/batches/101/scrap", {"blocks": in_stock})["blocks"] == {
        "made": 500 * 100_000, "in_stock": 0, "shipped": 10_000, "tested": 101, "broken": in_stock,
    }


def check_crossed_loads():
    """Ten of the largest loads go at once, and come back, and each starts at another pallet."""
    grade = ok("POST", "/grades", {"name": "crossed", "min_mpa": 7})["id"]
    delivery = {"supplier": "Acme", "docket": "B1", "kilograms": 1, "delivered_on": "2000-01-01"}
    batch = {
        "made_on": "2000-01-01", "grade_id": grade, "pallets": [{"blocks": 100, "location": "a"}] * 500,
        "cement_delivery_id": ok("POST", "/cement-deliveries", delivery)["id"],
    }
    unused, used = ok("POST", "/batches", batch), ok("POST", "/batches", batch)
    pallet_ids = [pallet["id"] for pallet in used["pallets"]]
    test = ok("POST", "/tests", {"pallet_id": pallet_ids[-1], "strengths_mpa": [500] * 100})

    def send(i, path, record, blocks):
        ids = pallet_ids[10 * i:100] + pallet_ids[:10 * i]
        lines = [{"pallet_id": each, "grade_id": grade, **blocks} for each in ids]
        status, reply = call("POST", path, {"site_id": 1, "lines": lines, **record}, PORTS[i % 2])
        assert status == 201 and reply["lines"] == lines, (status, reply)

    with ThreadPoolExecutor(10) as pool:
        list(pool.map(lambda i: send(i, "/shipments", {}, {"blocks": 2}), range(10)))
        list(pool.map(lambda i: send(i, "/returns", {"reason": "a"}, {"sound": 1, "broken": 0}), range(10)))

    check_corrected_result(test["id"], used["id"], unused["id"])


def check_corrected_result(test_id, used, unused):
    """The test crushed all 100 of its pallet, and covers the unused batch, of the same day."""
    def correct(i):
        body = {"strengths_mpa": [5] * 100, "reason": LONGEST_NAME}
        return call("POST", f"/tests/{test_id}/correction", body, PORTS[i % 2])

    with ThreadPoolExecutor(8) as pool:
        replies = sorted(pool.map(correct, range(8)), key=lambda reply: reply[0])
    assert [status for status, _ in replies] == [201] + [409] * 7, replies
    assert {json.loads(refusal)["code"] for _, refusal in replies[1:]} == {"corrected"}
    assert ok("GET", f"/batches/{used}")["blocks"] == {
        "made": 50_000, "in_stock": 48_900, "shipped": 1000, "tested": 100, "broken": 0,
    }
    holds = ok("GET", f"/holds?failed_batch={used}")
    assert (holds["in_yard"], holds["at_sites"]) == (98_900, 1000)

    status, refusal = call("DELETE", f"/batches/{unused}")
    assert (status, json.loads(refusal)["code"]) == (409, "held")
    ok("POST", f"/tests/{replies[0][1]['id']}/void", {"reason": "faulty press"})
    assert call("DELETE", f"/batches/{unused}")[0] == 204


def check_longest_curing():
    """Every day since 2000 was too cold, so each batch has all of them to look up in the table."""
    first = datetime.date(2000, 1, 1)
    today = datetime.datetime.now(datetime.timezone.utc).date()
    days = [first + datetime.timedelta(days=i) for i in range((today - first).days)]
    with ThreadPoolExecutor(4) as pool:
        list(pool.map(lambda day: ok("PUT", f"/temperatures/{day}", {"celsius": -1}), days))

    slow = ok("POST", "/grades", {"name": "slow", "min_mpa": 7})["id"]
    delivery = {"supplier": "Acme", "docket": "A1", "kilograms": 1, "delivered_on": str(first)}
    batch = {
        "made_on": str(first), "grade_id": slow, "pallets": [{"blocks": 1, "location": "bay 1"}],
        "cement_delivery_id": ok("POST", "/cement-deliveries", delivery)["id"],
    }
    for _ in range(500):
        ok("POST", "/batches", batch)

    assert [each["curing"] for each in ok("GET", "/stock")["in_stock"] if each["grade_id"] == slow] == [500]
    assert [batch["status"] for batch in ok("GET", "/batches")["items"]] == ["curing"] * 100


servers = [
    subprocess.Popen([os.environ["PROGRAM"]], env={**os.environ, "PORT": str(port), "ADMIN_TOKEN": TOKEN})
    for port in PORTS
]
try:
    for port in PORTS:
        wait_until_up(port)
    check()
    check_crossed_loads()
    check_longest_curing()
finally:
    for server in servers:
        server.terminate()
        server.wait()
