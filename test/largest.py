#!/usr/bin/env python3
"""Sends the largest requests that the limits allow, and races two copies of the server."""
import datetime
from concurrent.futures import ThreadPoolExecutor

from server import call, ok, running

LONGEST_NAME = "\U0001f9f1" * 100


def add_batch(made_on, pallets):
    body = {"made_on": made_on, "grade_id": 1, "cement_delivery_id": 1, "pallets": pallets}
    return [pallet["id"] for pallet in ok("POST", "/batches", body)["pallets"]]


def shipment(pallet_ids, blocks):
    lines = [{"pallet_id": each, "grade_id": 1, "blocks": blocks} for each in pallet_ids]
    return {"site_id": 1, "lines": lines}


def set_up_yard():
    """Returns the pallets of 100 batches of a single pallet each, and those of the largest batch."""
    bands = [{"from_celsius": i / 10, "percent_per_day": 100} for i in range(200)]
    ok("PUT", "/curing-table", {"bands": bands, "expected_celsius": 10})
    ok("POST", "/grades", {"name": LONGEST_NAME, "min_mpa": 7})
    ok("POST", "/sites", {"customer": LONGEST_NAME, "name": LONGEST_NAME})
    ok("POST", "/cement-deliveries", {
        "supplier": LONGEST_NAME, "docket": LONGEST_NAME,
        "kilograms": 100_000_000, "delivered_on": "2000-01-01",
    })

    # These batches are as old as any can be, and only cured two days ago.
    day = datetime.datetime.now(datetime.timezone.utc).date() - datetime.timedelta(days=2)
    ok("PUT", f"/temperatures/{day}", {"celsius": 10})
    full = {"blocks": 100_000, "location": LONGEST_NAME}
    singles = [add_batch("2000-01-01", [full])[0] for _ in range(100)]
    largest = add_batch("2000-01-01", [full] * 500)
    ok("POST", "/tests", {"pallet_id": largest[0], "strengths_mpa": [500] * 100})
    return singles, largest


def check_shipments(singles, largest):
    """The largest load goes, and then eight lorries race for a pallet that can fill three."""
    assert [batch["status"] for batch in ok("GET", "/batches")["items"]] == ["ready"] * 100
    ok("POST", "/shipments", shipment(singles, 100_000))

    def load_lorry(i):
        return call("POST", "/shipments", shipment([largest[1]], 30_000), copy=i % 2)[0]

    with ThreadPoolExecutor(8) as pool:
        statuses = sorted(pool.map(load_lorry, range(8)))
    assert statuses == [201] * 3 + [409] * 5, statuses


def check_failure(largest):
    """A second sample of the largest batch fails, which holds every block."""
    ok("POST", "/tests", {"pallet_id": largest[0], "strengths_mpa": [6]})
    shipped = 100 * 100_000 + 90_000
    in_stock = 600 * 100_000 - shipped - 101
    holds = ok("GET", "/holds")
    assert (holds["in_yard"], holds["at_sites"]) == (in_stock, shipped)
    assert ok("GET", "/stock")["blocks"] == {
        "made": 600 * 100_000, "in_stock": in_stock, "shipped": shipped, "tested": 101, "broken": 0,
    }


def check_corrected_site(singles):
    """Shipment 1 is the largest, and is held. It goes round eight more sites, and back to site 1."""
    sites = [ok("POST", "/sites", {"customer": "Byrne", "name": str(i)})["id"] for i in range(8)]

    def correct(site):
        body = {"site_id": site, "reason": LONGEST_NAME}
        return call("PUT", "/shipments/1/site", body, copy=site % 2)[0]

    with ThreadPoolExecutor(8) as pool:
        assert list(pool.map(correct, sites)) == [200] * 8

    moved = ok("GET", "/shipments")["items"][-1]
    assert moved["lines"] == shipment(singles, 100_000)["lines"]
    visited = [each["to_site_id"] for each in moved["corrections"]]
    assert sorted(visited) == sites and moved["site_id"] == visited[-1]
    assert [each["from_site_id"] for each in moved["corrections"]] == [1] + visited[:-1]
    assert [(site["id"], site["blocks"]) for site in ok("GET", "/holds")["sites"]] == [
        (1, 90_000), (visited[-1], 100 * 100_000),
    ]
    assert correct(1) == 200


def check_recall(singles, largest):
    """Everything is held, and the site has all 100,000 of each single pallet."""
    ok("POST", "/grades", {"name": "light", "min_mpa": 3.5})
    record = {"site_id": 1, "reason": LONGEST_NAME}
    for _ in range(100):
        lines = [{"pallet_id": each, "grade_id": 1, "blocks": 1000} for each in singles]
        ok("POST", "/regrades", {**record, "to_grade_id": 2, "lines": lines})
        lines = [{"pallet_id": each, "grade_id": 2, "sound": 999, "broken": 1} for each in singles]
        ok("POST", "/returns", {**record, "lines": lines})
    for path in ["/returns", "/regrades"]:
        assert [len(each["lines"]) for each in ok("GET", path)["items"]] == [100] * 100

    status, refusal = call("PUT", "/shipments/1/site", {"site_id": 2, "reason": "too late"})
    assert (status, refusal["code"]) == (409, "not_at_site")

    def unload_lorry(i):
        line = {"pallet_id": largest[1], "grade_id": 1, "sound": 40_000, "broken": 0}
        return call("POST", "/returns", {**record, "lines": [line]}, copy=i % 2)[0]

    with ThreadPoolExecutor(8) as pool:
        statuses = sorted(pool.map(unload_lorry, range(8)))
    assert statuses == [201] * 2 + [409] * 6, statuses
    assert ok("GET", "/sites/1/blocks")["blocks"] == 10_000

    in_stock = 500 * 100_000 - 10_000 - 101
    assert ok("POST", "/batches/101/scrap", {"blocks": in_stock})["blocks"] == {
        "made": 500 * 100_000, "in_stock": 0, "shipped": 10_000, "tested": 101, "broken": in_stock,
    }


def check_crossed_loads():
    """Ten of the largest loads go at once, and come back, and each starts at another pallet.

    Returns the ids of the test that covers them, of their batch, and of an unused batch before it.
    """
    grade = ok("POST", "/grades", {"name": "crossed", "min_mpa": 7})["id"]
    delivery = {"supplier": "Acme", "docket": "B1", "kilograms": 1, "delivered_on": "2000-01-01"}
    batch = {
        "made_on": "2000-01-01", "grade_id": grade, "pallets": [{"blocks": 100, "location": "a"}] * 500,
        "cement_delivery_id": ok("POST", "/cement-deliveries", delivery)["id"],
    }
    unused, used = ok("POST", "/batches", batch), ok("POST", "/batches", batch)
    pallet_ids = [pallet["id"] for pallet in used["pallets"]]
    test = ok("POST", "/tests", {"pallet_id": pallet_ids[-1], "strengths_mpa": [500] * 100})

    def send(i, path, record, blocks):
        ids = pallet_ids[10 * i:100] + pallet_ids[:10 * i]
        lines = [{"pallet_id": each, "grade_id": grade, **blocks} for each in ids]
        status, reply = call("POST", path, {"site_id": 1, "lines": lines, **record}, copy=i % 2)
        assert status == 201 and reply["lines"] == lines, (status, reply)

    with ThreadPoolExecutor(10) as pool:
        list(pool.map(lambda i: send(i, "/shipments", {}, {"blocks": 2}), range(10)))
        list(pool.map(lambda i: send(i, "/returns", {"reason": "a"}, {"sound": 1, "broken": 0}), range(10)))

    return test["id"], used["id"], unused["id"]


def check_corrected_result(test_id, used, unused):
    """The test crushed all 100 of its pallet, and covers the unused batch, of the same day."""
    def correct(i):
        body = {"strengths_mpa": [5] * 100, "reason": LONGEST_NAME}
        return call("POST", f"/tests/{test_id}/correction", body, copy=i % 2)

    with ThreadPoolExecutor(8) as pool:
        replies = sorted(pool.map(correct, range(8)), key=lambda reply: reply[0])
    assert [status for status, _ in replies] == [201] + [409] * 7, replies
    assert {refusal["code"] for _, refusal in replies[1:]} == {"corrected"}
    assert ok("GET", f"/batches/{used}")["blocks"] == {
        "made": 50_000, "in_stock": 48_900, "shipped": 1000, "tested": 100, "broken": 0,
    }
    holds = ok("GET", f"/holds?failed_batch={used}")
    assert (holds["in_yard"], holds["at_sites"]) == (98_900, 1000)

    status, refusal = call("DELETE", f"/batches/{unused}")
    assert (status, refusal["code"]) == (409, "held")
    ok("POST", f"/tests/{replies[0][1]['id']}/void", {"reason": "faulty press"})
    assert call("DELETE", f"/batches/{unused}")[0] == 204


def check_longest_curing():
    """Every day since 2000 was too cold, so each batch has all of them to look up in the table."""
    first = datetime.date(2000, 1, 1)
    today = datetime.datetime.now(datetime.timezone.utc).date()
    days = [first + datetime.timedelta(days=i) for i in range((today - first).days)]
    with ThreadPoolExecutor(4) as pool:
        list(pool.map(lambda day: ok("PUT", f"/temperatures/{day}", {"celsius": -1}), days))

    slow = ok("POST", "/grades", {"name": "slow", "min_mpa": 7})["id"]
    delivery = {"supplier": "Acme", "docket": "A1", "kilograms": 1, "delivered_on": str(first)}
    batch = {
        "made_on": str(first), "grade_id": slow, "pallets": [{"blocks": 1, "location": "bay 1"}],
        "cement_delivery_id": ok("POST", "/cement-deliveries", delivery)["id"],
    }
    for _ in range(500):
        ok("POST", "/batches", batch)

    assert [each["curing"] for each in ok("GET", "/stock")["in_stock"] if each["grade_id"] == slow] == [500]
    assert [batch["status"] for batch in ok("GET", "/batches")["items"]] == ["curing"] * 100


def main():
    # Each check starts from the yard that the one before it left.
    with running(copies=2):
        singles, largest = set_up_yard()
        check_shipments(singles, largest)
        check_failure(largest)
        check_corrected_site(singles)
        check_recall(singles, largest)
        test_id, used, unused = check_crossed_loads()
        check_corrected_result(test_id, used, unused)
        check_longest_curing()


main()
