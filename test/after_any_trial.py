#!/usr/bin/env -S python3 -B
# Whatever the database's statistics say, closing two months and reading their reports has to take
# about as many pages as on a fresh database.
from support.office import import_assets
from support.postgres import run_sql
from support.server import call
from support.trials import FRESH_DATABASE, Trial, close_two_months, work_on

ASSETS = 6000
TRIALS = [
    Trial(assets=0, months=0, then="vacuum analyze"),
    Trial(assets=1, months=1, then="vacuum analyze"),
    Trial(assets=1, months=12, then="analyze"),
    Trial(assets=5, months=12, then="vacuum analyze"),
    Trial(assets=5, months=12),
    Trial(assets=60, months=1, then="analyze"),
    Trial(assets=60, months=12, then="analyze"),
]


# Some of the assets get a class, an improvement or a disposal, so that every table is used.
def import_varied(count, date):
    import_assets(count, date)
    run_sql(f"""
        insert into asset_class (name, cost, accumulated, expense, clearing, gain)
          values ('{date}', 1500, 1590, 6100, 2100, 7100);
        update asset set class_id = (select max(id) from asset_class) where tag like '{date}%' and id % 2 = 1;
        insert into entry (asset_id, kind, date, amount, entered_by)
          select id, 'improvement', '{date}', 120, 1 from asset where tag like '{date}%' and id % 3 = 1;
        insert into entry (asset_id, kind, date, proceeds, entered_by)
          select id, 'disposal', date '{date}' + 40, 10, 1 from asset where tag like '{date}%' and id % 7 = 0
    """)


def close_and_report(controller):
    for report in close_two_months(controller):
        for path in ["", "/lines", "/lines?only_late=true", "/journal"]:
            call(controller, "GET", f"/months/{report['month']}{path}")


def pages_on(trial):
    return work_on(trial, ASSETS, import_varied, close_and_report)[1]


fresh = pages_on(FRESH_DATABASE)
ratios = {trial: round(pages_on(trial) / fresh, 2) for trial in TRIALS}
assert max(ratios.values()) < 1.15, ratios
