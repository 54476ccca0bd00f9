#!/usr/bin/env python3
# Closes a month with whole batches of assets that are as old, and have as many entries, as the
# limits allow. They're put straight into the database, since 400,000 requests would take too long.
import sys

sys.dont_write_bytecode = True
from large_register import ADMIN, add_account, call, check_adds_up, run_sql, running_server

# Account 2 is the manager of department 1.
FILL = """
    insert into asset (tag, name) select n, 'Mill' from generate_series(1, 100) n;
    insert into entry (asset_id, kind, date, cost, scrap_value, life_months, department_id, entered_by)
      select id, 'purchase', '1900-01-01', 5000, 100, 1200, 1, 2 from asset;
    create temporary table dated as
      select id, date '1900-01-01' + n * 40 as date from asset, generate_series(1, 1000) n;
    insert into entry (asset_id, kind, date, amount, entered_by)
      select id, 'improvement', date, 10, 2 from dated;
    insert into entry (asset_id, kind, date, life_months, entered_by)
      select id, 'revision', date, 1200, 2 from dated;
    insert into entry (asset_id, kind, date, department_id, entered_by)
      select id, 'transfer', date, 1, 2 from dated;
"""

with running_server():
    call(ADMIN, "POST", "/departments", {"name": "Shop"})
    add_account("manager", department_id=1)
    run_sql(FILL)

    report = call(add_account("controller"), "POST", "/months/2025-01/close")
    check_adds_up(report)
    assert (report["catch_up"]["expense"], report["closing"]) == (100 * 14900, 100 * 100), report
