#!/usr/bin/env python3
"""Asks for the reports in a yard with ten years of shipments, from 8,000 batches."""
import json
import os
import subprocess
import time
from concurrent.futures import ThreadPoolExecutor

from server import call_for_bytes, ok, running

BATCHES = 8_000
PALLETS = 10  # in each batch, and each goes to another site
SITES = 500
BLOCKS = 88  # from each pallet
SHIPPED = BATCHES * PALLETS * BLOCKS

# Sending this as requests would take many minutes. The database's rules still check it. There are
# four grades, a delivery lasts 40 batches, and the last four of those are tested.
HISTORY = f"""
    insert into temperature select current_date - n, 16 from generate_series(1, 3700) n;
    insert into grade (name, min_mpa) select 'grade ' || n, 7 from generate_series(1, 4) n;
    insert into site (customer, name)
      select repeat('B', 100), lpad(n::text, 100, '0') from generate_series(1, {SITES}) n;
    insert into cement_delivery (supplier, docket, kilograms, delivered_on)
      select 'Acme', n, 28000, current_date - 3700 from generate_series(1, {BATCHES} / 40) n;
    insert into batch (made_on, made_grade_id, grade_id, cement_delivery_id, weakest_mpa)
      select current_date - 3660 + n * 3650 / {BATCHES}, n % 4 + 1, n % 4 + 1, n / 40 + 1,
        case when n % 40 >= 36 then 8 end
      from generate_series(0, {BATCHES} - 1) n;
    insert into pallet (batch_id, location, made, in_stock, shipped, tested)
      select id, 'bay 1', {BLOCKS} + tested, 0, {BLOCKS}, tested
      from batch, generate_series(1, {PALLETS}) n,
        lateral (select (n = 1 and weakest_mpa is not null)::int as tested) sample
      order by id, n;
    insert into strength_test (pallet_id, strengths_mpa, weakest_mpa, tested_by)
      select id, array[8], 8, 1 from pallet where tested = 1 order by id;
    insert into shipment (site_id) select id % {SITES} + 1 from pallet order by id;
    analyze batch, pallet, shipment, strength_test;
    insert into shipment_line (shipment_id, pallet_id, grade_id, blocks)
      select p.id, p.id, b.grade_id, {BLOCKS} from pallet p join batch b on b.id = p.batch_id;
    analyze shipment_line;
"""

# Each batch has 5 sound blocks and 3 broken ones back from its first pallet, and 20 regraded from its
# second. A new site is sent one each of 5,000 batches. Then every test turns out to be void.
RECALL = f"""
    insert into grade (name, min_mpa) values ('light', 3.5);
    insert into site_return (site_id, reason, recorded_by)
      select site_id, 'recall', 1 from shipment where id % {PALLETS} = 1 order by id;
    insert into return_line (return_id, pallet_id, grade_id, sound, broken)
      select id, (id - 1) * {PALLETS} + 1, grade_id, 5, 3 from batch;
    insert into regrade (site_id, reason, to_grade_id, recorded_by)
      select site_id, 'letter', 5, 1 from shipment where id % {PALLETS} = 2 order by id;
    insert into regrade_line (regrade_id, pallet_id, grade_id, blocks)
      select id, (id - 1) * {PALLETS} + 2, grade_id, 20 from batch;
    insert into site (customer, name) values ('Byrne', 'Dock');
    insert into shipment (site_id) values ({SITES} + 1);
    insert into shipment_line (shipment_id, pallet_id, grade_id, blocks)
      select {BATCHES * PALLETS} + 1, (id - 1) * {PALLETS} + 1, grade_id, 1 from batch where id <= 5000;
    update pallet set broken = 3, in_stock = 5 - (batch_id <= 5000)::int,
      shipped = shipped - 8 + (batch_id <= 5000)::int where id % {PALLETS} = 1;
    update strength_test set void_reason = 'faulty press' where void_reason is null;
    update batch set weakest_mpa = null where weakest_mpa is not null;
    analyze site_return, return_line, regrade, regrade_line;
"""


def report(path):
    started = time.monotonic()
    status, body = call_for_bytes("GET", path)
    assert status == 200, (path, status, body)
    print(f"{path}: {len(body)} bytes in {time.monotonic() - started:.2f} s")
    return json.loads(body)


def set_table(bands):
    ok("PUT", "/curing-table", {"bands": bands, "expected_celsius": 15})


def run_sql(statements):
    psql = ["psql", os.environ["DATABASE_URL"], "--no-psqlrc", "--quiet", "--command", statements]
    subprocess.run(psql, check=True)


def check_doubts():
    """Loads the history, and then puts a few of its lots in doubt, and then all of them."""
    set_table([{"from_celsius": 15, "percent_per_day": 25}])
    run_sql(HISTORY)
    assert report("/in-doubt") == {"blocks": 0, "sites": []}

    # The first test covered every fourth batch of the first delivery.
    ok("POST", "/tests/1/void", {"reason": "wrong batch"})
    lots = [lot for site in report("/in-doubt")["sites"] for lot in site["lots"]]
    assert sorted(lot["batch_id"] for lot in lots) == sorted([*range(1, 41, 4)] * PALLETS)
    assert {(lot["blocks"], lot["reason"]) for lot in lots} == {(BLOCKS, "awaiting_test")}

    # No day reaches this table, so each batch has to look up every day since it was made.
    set_table([{"from_celsius": 20 + i / 10, "percent_per_day": 25} for i in range(200)])
    doubts = report("/in-doubt")
    assert doubts["blocks"] == SHIPPED
    assert [site["id"] for site in doubts["sites"]] == [*range(1, SITES + 1)]
    for site in doubts["sites"]:
        pallet_ids = range((site["id"] - 1) or SITES, BATCHES * PALLETS + 1, SITES)
        batch_ids = [(each - 1) // PALLETS + 1 for each in pallet_ids]
        assert site["lots"] == [
            {"batch_id": each, "grade_id": (each - 1) % 4 + 1, "blocks": BLOCKS, "reason": "curing"}
            for each in batch_ids
        ]

    with ThreadPoolExecutor(4) as pool:
        assert list(pool.map(report, ["/in-doubt"] * 4)) == [doubts] * 4


def check_recall():
    run_sql(RECALL)
    dock = report(f"/sites/{SITES + 1}/blocks")
    assert dock["blocks"] == 5000
    assert [(line["batch_id"], line["status"]) for line in dock["lines"]] == [
        (each, "curing") for each in range(1, 5001)
    ]

    # With no pass left, one failure of each grade holds all but the regraded blocks. Those are only
    # held where another mix failed with their cement.
    for batch in range(4):
        ok("POST", "/tests", {"pallet_id": batch * PALLETS + 1, "strengths_mpa": [5]})
    holds = report("/holds")
    at_sites, regraded = SHIPPED - BATCHES * 8 + 5000, BATCHES * 20
    held = [lot for site in holds["sites"] for lot in site["held"]]
    assert sum(lot["blocks"] for lot in held if lot["grade_id"] != 5) == at_sites - regraded
    assert holds["at_sites"] + report("/in-doubt")["blocks"] == at_sites
    assert holds["in_yard"] == BATCHES * 5 - 5000 - 4
    assert holds["batch_ids"] == [*range(1, BATCHES + 1)]
    assert [pallet["id"] for pallet in holds["pallets"]] == [*range(1, BATCHES * PALLETS, PALLETS)]
    assert [site["id"] for site in holds["sites"]] == [*range(1, SITES + 2)]
    assert [lot["batch_id"] for lot in holds["sites"][-1]["held"]] == [*range(1, 5001)]
    assert report("/holds?failed_batch=1")["batch_ids"][-2:] == [BATCHES - 7, BATCHES - 3]


def check_corrected_results():
    """Every tenth delivery's four void tests are corrected to failures, which each reach all years."""
    for first in range(1, BATCHES // 10, 40):
        for test_id in range(first, first + 4):
            ok("POST", f"/tests/{test_id}/correction", {"strengths_mpa": [5], "reason": "lab sheet"})
    assert report("/holds?failed_batch=37")["batch_ids"] == sorted({*range(1, 41), *range(1, BATCHES, 4)})


def check_corrected_site():
    """The third shipment ever sent was all of pallet 3, to site 4."""
    ok("PUT", "/shipments/3/site", {"site_id": SITES + 1, "reason": "wrong job"})
    dock = report(f"/sites/{SITES + 1}/blocks")
    assert dock["blocks"] == 5000 + BLOCKS
    assert dock["lines"][1] == {
        "pallet_id": 3, "batch_id": 1, "grade_id": 1, "blocks": BLOCKS, "status": "held",
    }
    assert 3 not in [line["pallet_id"] for line in report("/sites/4/blocks")["lines"]]
    listed = report(f"/shipments?site_id={SITES + 1}")["items"]
    assert [each["id"] for each in listed] == [BATCHES * PALLETS + 1, 3]


# Each check starts from the yard that the one before it left.
with running():
    check_doubts()
    check_recall()
    check_corrected_results()
    check_corrected_site()
