#!/usr/bin/env -S python3 -B
# Closes a month with whole batches of assets that are as old, and have as many entries, as the
# limits allow. They're put straight into the database, since 400,000 requests would take too long.
from support.checks import check_adds_up
from support.office import SHOP, import_assets, open_office
from support.postgres import run_sql
from support.server import call, running_server

FILL_HISTORIES = f"""
    create temporary table dated as
      select asset.id, date '1900-01-01' + n * 40 as date, account.id as manager_id
      from asset, generate_series(1, 1000) n, account where department_id = {SHOP};
    insert into entry (asset_id, kind, date, amount, entered_by)
      select id, 'improvement', date, 10, manager_id from dated;
    insert into entry (asset_id, kind, date, life_months, entered_by)
      select id, 'revision', date, 1200, manager_id from dated;
    insert into entry (asset_id, kind, date, department_id, entered_by)
      select id, 'transfer', date, {SHOP}, manager_id from dated;
"""

with running_server():
    office = open_office()
    import_assets(100, "1900-01-01", life=1200)
    run_sql(FILL_HISTORIES)

    report = call(office.controller, "POST", "/months/2025-01/close")
    check_adds_up(report)
    assert (report["catch_up"]["expense"], report["closing"]) == (100 * 14900, 100 * 100), report
