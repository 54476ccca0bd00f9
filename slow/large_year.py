#!/usr/bin/env -S python3 -B
# Closes a year of 100,000 assets, and times its roll-forward. That takes several minutes, so the
# gate doesn't run it. It needs PROGRAM, PORT and an empty DATABASE_URL, as the scripts in test/ do.
import sys
import time
from pathlib import Path

sys.path.append(str(Path(__file__).resolve().parent.parent / "test"))
from support.checks import check_general_ledger
from support.office import KEEPER_ID, import_assets, open_office
from support.postgres import run_sql
from support.server import call, running_server

ADD_CLASSES = """
    insert into asset_class (name, cost, accumulated, expense, clearing, gain)
      select n, 1500 + n, 1600 + n, 6100 + n, 2100, 7100 from generate_series(1, 20) n;
"""
DISPOSE_OF_SOME = f"""
    insert into entry (asset_id, kind, date, proceeds, entered_by)
      select id, 'disposal', date '2025-01-01' + (id % 365)::int, id % 3, {KEEPER_ID} from asset where id % 17 = 0;
"""


def timed(method, path):
    began = time.monotonic()
    reply = call(controller, method, path)
    seconds = time.monotonic() - began
    print(f"{method} {path} took {seconds:.2f} s", flush=True)
    return reply, seconds


with running_server():
    controller = open_office(departments=10).controller
    run_sql(ADD_CLASSES)
    varied = {"cost": "5000 + id", "life": "30 + id % 90", "department": "1 + id % 10", "class_id": "nullif(n % 21, 0)"}
    import_assets(100_000, "2020-01-01", scrap=0, **varied)
    run_sql(DISPOSE_OF_SOME, "analyze asset, entry")

    for month in range(1, 13):
        report, _ = timed("POST", f"/months/2025-{month:02}/close")
        timed("GET", f"/months/2025-{month:02}/journal")
        check_general_ledger(controller, report)
        run_sql(f"update asset set class_id = {month} where id % 50 = {month}")

    year, seconds = timed("GET", "/rollforward?from=2025-01&to=2025-12")
    assert seconds < 10 and year["total"]["net_value"] == report["closing"], year["total"]
