#!/usr/bin/env -S python3 -B
# Closes months that take some seconds each, while bookkeepers go on working. Every request has an
# idempotency key, and every one has to succeed.
import time
from concurrent.futures import ThreadPoolExecutor
from itertools import count, takewhile
from uuid import uuid4

from support.checks import check_in_sequence
from support.office import import_assets, open_office, purchase
from support.postgres import run_sql
from support.server import call, running_server

ASSETS = 25_000
PURCHASE = purchase("2020-01-01", cost=1, life=120, scrap=0)


# Each of these returns the cost that it added.
def improve(keeper, n):
    time.sleep(0.05)
    late = {"date": "2021-06-15", "amount": 1}
    call(keeper, "POST", f"/assets/{1 + n * 7919 % ASSETS}/improvements", late, uuid4().hex)
    return 1


def retag(keeper, n):
    time.sleep(0.5)
    call(keeper, "PUT", f"/assets/{1 + n * 7919 % ASSETS}", {"tag": f"R{n}", "name": "Mill"}, uuid4().hex)
    return 0


def buy(keeper, n):
    call(keeper, "POST", "/assets", {"tag": f"B{n}", "name": "Saw", "purchase": PURCHASE}, uuid4().hex)
    return 1


def work_during(closing, work, keeper, first):
    numbers = takewhile(lambda _: not closing.done(), count(first, 2))
    return sum(work(keeper, n) for n in numbers)


with running_server(), ThreadPoolExecutor(3) as pool:
    office = open_office()
    keeper, controller = office.keeper, office.controller
    import_assets(ASSETS, "2020-01-01")
    run_sql("analyze asset, entry")

    reports, cost = [], 5000 * ASSETS
    for month, work in [("2025-01", improve), ("2025-02", retag), ("2025-03", buy)]:
        closing = pool.submit(call, controller, "POST", f"/months/{month}/close", None, month)
        cost += sum(pool.map(lambda first: work_during(closing, work, keeper, first), range(2)))
        reports.append(closing.result())

    reports.append(call(controller, "POST", "/months/2025-04/close"))
    check_in_sequence(reports)
    moved = [report[part] for report in reports for part in ("current", "catch_up")]
    assert sum(flows["purchases"] + flows["improvements"] for flows in moved) == cost
