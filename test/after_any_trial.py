#!/usr/bin/env python3
# Whatever the database's statistics say, closing two months and reading their reports has to take
# about as many pages as on a fresh database.
import sys

sys.dont_write_bytecode = True
from after_trial import after_trial, close_two_months, import_assets
from large_register import call, run_sql

ASSETS = 6000

# How many assets each had, for how many months, and what was done to the database afterward.
TRIALS = [
    (0, 0, "vacuum analyze"),
    (1, 1, "vacuum analyze"),
    (1, 12, "analyze"),
    (5, 12, "vacuum analyze"),
    (5, 12, ""),
    (60, 1, "analyze"),
    (60, 12, "analyze"),
]


# Some of the assets get a class, an improvement or a disposal, so that every table is used.
def import_varied(count, date):
    import_assets(count, date)
    run_sql(f"""
        insert into asset_class (name, cost, accumulated, expense, clearing, gain)
          values ('{date}', 1500, 1590, 6100, 2100, 7100);
        update asset set class_id = (select max(id) from asset_class) where tag like '{date}%' and id % 2 = 1;
        insert into entry (asset_id, kind, date, amount, entered_by)
          select id, 'improvement', '{date}', 120, 1 from asset where tag like '{date}%' and id % 3 = 1;
        insert into entry (asset_id, kind, date, proceeds, entered_by)
          select id, 'disposal', date '{date}' + 40, 10, 1 from asset where tag like '{date}%' and id % 7 = 0
    """)


def close_and_report(controller):
    for report in close_two_months(controller):
        for path in ["", "/lines", "/lines?only_late=true", "/journal"]:
            call(controller, "GET", f"/months/{report['month']}{path}")


def pages_after(*trial):
    return after_trial(*trial, ASSETS, import_varied, close_and_report)[1]


fresh = pages_after(0, 0, "")
ratios = {trial: round(pages_after(*trial) / fresh, 2) for trial in TRIALS}
assert max(ratios.values()) < 1.15, ratios
