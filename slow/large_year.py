#!/usr/bin/env python3
# Closes a year of 100,000 assets, and times its roll-forward. That takes several minutes, so the
# gate doesn't run it. It needs PROGRAM, PORT and an empty DATABASE_URL, as the scripts in test/ do.
import sys
import time
from pathlib import Path

sys.dont_write_bytecode = True
sys.path.append(str(Path(__file__).resolve().parent.parent / "test"))
from large_register import ADMIN, add_account, call, run_sql, running_server
from many_classes import check_month

FILL = """
    insert into asset_class (name, cost, accumulated, expense, clearing, gain)
      select n, 1500 + n, 1600 + n, 6100 + n, 2100, 7100 from generate_series(1, 20) n;
    insert into asset (tag, name, class_id)
      select n, 'Mill', nullif(n % 21, 0) from generate_series(1, 100000) n;
    insert into entry (asset_id, kind, date, cost, scrap_value, life_months, department_id, entered_by)
      select id, 'purchase', '2020-01-01', 5000 + id, 0, 30 + id % 90, 1 + id % 10, 2 from asset;
    insert into entry (asset_id, kind, date, proceeds, entered_by)
      select id, 'disposal', date '2025-01-01' + (id % 365)::int, id % 3, 2 from asset where id % 17 = 0;
    analyze asset, entry;
"""


def timed(method, path):
    began = time.monotonic()
    reply = call(controller, method, path)
    seconds = time.monotonic() - began
    print(f"{method} {path} took {seconds:.2f} s", flush=True)
    return reply, seconds


with running_server():
    for n in range(10):
        call(ADMIN, "POST", "/departments", {"name": f"D{n}"})
    controller = add_account("controller")
    run_sql(FILL)

    for month in range(1, 13):
        report, _ = timed("POST", f"/months/2025-{month:02}/close")
        timed("GET", f"/months/2025-{month:02}/journal")
        check_month(controller, report)
        run_sql(f"update asset set class_id = {month} where id % 50 = {month}")

    year, seconds = timed("GET", "/rollforward?from=2025-01&to=2025-12")
    assert seconds < 10 and year["total"]["net_value"] == report["closing"], year["total"]
