#!/usr/bin/env -S python3 -B
# Ends a token while it's sending writes as fast as it can, as a thief might. Their commits overlap,
# so the revocation can't wait for a moment when there are none.
import time
from concurrent.futures import ThreadPoolExecutor
from itertools import count

from support.office import KEEPER_ID, buy, open_office
from support.postgres import run_sql
from support.server import ADMIN, call, running_server, send

WRITERS = 12

# This stands for a slow disk. However early a write runs its checks, they defer a pause to its commit.
SLOW_COMMITS = """
    create table pause ();
    create function pause() returns trigger language plpgsql as $$
    begin perform pg_sleep(0.02 + random() / 50); return null; end $$;
    create constraint trigger pause after insert on pause
      initially deferred for each row execute function pause();
    create function defer_pause() returns trigger language plpgsql as $$
    begin set constraints pause deferred; insert into pause default values; return null; end $$;
    create constraint trigger defer_pause after update on asset
      initially deferred for each row execute function defer_pause();
"""


# Returns the last status.
def write_until_refused(token, asset, deadline):
    for n in count():
        status, _ = send(token, "PUT", f"/assets/{asset}", {"tag": f"P-{asset}", "name": f"{n}"})
        if status != 200 or time.monotonic() > deadline:
            return status


with running_server(), ThreadPoolExecutor(WRITERS) as pool:
    office = open_office()
    keeper, controller = office.keeper, office.controller
    assets = [buy(keeper, f"P-{n}", "2026-01-01", 1300, 12) for n in range(1, WRITERS + 1)]
    run_sql(SLOW_COMMITS)

    for _ in range(5):
        deadline = time.monotonic() + 5
        writing = [pool.submit(write_until_refused, keeper, asset, deadline) for asset in assets]
        time.sleep(0.3)
        began = time.monotonic()
        keeper = call(ADMIN, "POST", f"/accounts/{KEEPER_ID}/token")["token"]
        assert time.monotonic() - began < 2

        saved = call(controller, "GET", "/assets")
        assert [each.result() for each in writing] == [401] * WRITERS
        assert call(controller, "GET", "/assets") == saved
