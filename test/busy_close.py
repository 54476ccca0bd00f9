#!/usr/bin/env python3
# Closes months that take some seconds each, while bookkeepers go on working. Every request has an
# idempotency key, and every one has to succeed.
import sys
import time
from concurrent.futures import ThreadPoolExecutor
from itertools import count, takewhile
from uuid import uuid4

sys.dont_write_bytecode = True
from large_register import ADMIN, add_account, call, check_in_sequence, run_sql, running_server

ASSETS = 25_000
FILL = f"""
    insert into asset (tag, name) select n, 'Mill' from generate_series(1, {ASSETS}) n;
    insert into entry (asset_id, kind, date, cost, scrap_value, life_months, department_id, entered_by)
      select id, 'purchase', '2020-01-01', 5000, 100, 120, 1, 2 from asset;
    analyze asset, entry;
"""
PURCHASE = {"date": "2020-01-01", "cost": 1, "scrap_value": 0, "life_months": 120, "department_id": 1}


# Each of these returns the cost that it added.
def improve(keeper, n):
    time.sleep(0.05)
    late = {"date": "2021-06-15", "amount": 1}
    call(keeper, "POST", f"/assets/{1 + n * 7919 % ASSETS}/improvements", late, uuid4().hex)
    return 1


def retag(keeper, n):
    time.sleep(0.5)
    call(keeper, "PUT", f"/assets/{1 + n * 7919 % ASSETS}", {"tag": f"R{n}", "name": "Mill"}, uuid4().hex)
    return 0


def buy(keeper, n):
    call(keeper, "POST", "/assets", {"tag": f"B{n}", "name": "Saw", "purchase": PURCHASE}, uuid4().hex)
    return 1


def work_during(closing, work, keeper, first):
    numbers = takewhile(lambda _: not closing.done(), count(first, 2))
    return sum(work(keeper, n) for n in numbers)


with running_server(), ThreadPoolExecutor(3) as pool:
    call(ADMIN, "POST", "/departments", {"name": "Shop"})
    keeper, controller = add_account("bookkeeper"), add_account("controller")
    run_sql(FILL)

    reports, cost = [], 5000 * ASSETS
    for month, work in [("2025-01", improve), ("2025-02", retag), ("2025-03", buy)]:
        closing = pool.submit(call, controller, "POST", f"/months/{month}/close", None, month)
        cost += sum(pool.map(lambda first: work_during(closing, work, keeper, first), range(2)))
        reports.append(closing.result())

    reports.append(call(controller, "POST", "/months/2025-04/close"))
    check_in_sequence(reports)
    moved = [report[part] for report in reports for part in ("current", "catch_up")]
    assert sum(flows["purchases"] + flows["improvements"] for flows in moved) == cost
