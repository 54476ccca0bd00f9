#!/usr/bin/env python3
# Closes two months after a trial and an import, while the database's statistics still describe the
# trial. It counts the pages that Postgres reads, since times vary with what else is running.
import sys
import time
from decimal import Decimal

sys.dont_write_bytecode = True
from large_register import ADMIN, add_account, call, run_sql, running_server

# The statistics then change only when a script says so, and vacuuming adds nothing to the count.
STOP_AUTOVACUUM = """
    do $$ declare name text; begin
      for name in select tablename from pg_tables where schemaname = 'public' loop
        execute format('alter table %I set (autovacuum_enabled = off)', name);
      end loop;
    end $$
"""


def empty_database():
    run_sql("set client_min_messages = warning; drop schema public cascade; create schema public")


# A connection reports its last reads as it ends.
def wait_for_connections_to_end():
    others = "datname = current_database() and usename = user and pid <> pg_backend_pid()"
    while run_sql(f"select pid from pg_stat_activity where {others}"):
        time.sleep(0.05)


def pages_read():
    return int(run_sql("""
        select sum(heap_blks_hit + heap_blks_read + coalesce(idx_blks_hit + idx_blks_read, 0))
        from pg_statio_user_tables
    """))


def import_assets(count, date):
    run_sql(f"""
        with added as (
          insert into asset (tag, name)
          select '{date} ' || (select count(*) from asset) + n, 'Mill' from generate_series(1, {count}) n
          returning id)
        insert into entry (asset_id, kind, date, cost, scrap_value, life_months, department_id, entered_by)
        select id, 'purchase', '{date}', 5000, 100, 120, 1, 1 from added
    """)


def close_two_months(controller):
    return [call(controller, "POST", f"/months/{month}/close") for month in ["2025-01", "2025-02"]]


# Returns what `work` does, and the pages that it read. One server does it all, since its connections
# keep their plans. `tend` is the SQL that's run after the trial.
def after_trial(trial_assets, trial_months, tend, assets, fill=import_assets, work=close_two_months):
    empty_database()
    with running_server():
        run_sql(STOP_AUTOVACUUM)
        call(ADMIN, "POST", "/departments", {"name": "Shop"})
        controller = add_account("controller")
        fill(trial_assets, "2024-01-01")
        for month in range(13 - trial_months, 13):
            call(controller, "POST", f"/months/2024-{month:02}/close")
        run_sql("set client_min_messages = error", tend)

        fill(assets, "2025-01-01")
        before = pages_read()
        result = work(controller)
    wait_for_connections_to_end()
    return result, pages_read() - before


def check_figures(january, february):
    assert january["opening"] == Decimal("90200.80"), january
    assert january["current"]["expense"] == february["current"]["expense"] == Decimal("817416.60")
    assert (january["closing"], february["closing"]) == (Decimal("99272784.20"), Decimal("98455367.60"))


if __name__ == "__main__":
    _, fresh = after_trial(0, 0, "", 20_000)
    reports, pages = after_trial(20, 12, "analyze", 20_000)
    check_figures(*reports)
    assert pages < 1.25 * fresh, (pages, fresh)
