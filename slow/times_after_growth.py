#!/usr/bin/env -S python3 -B
# Times what test/after_trial.py and test/reorganization.py count in pages. Here everything goes
# through the server, and autovacuum tends the database as it pleases. That takes several minutes,
# and a quiet machine. It needs PROGRAM, PORT and an empty DATABASE_URL, as the scripts in test/ do.
import sys
import time
from concurrent.futures import ThreadPoolExecutor
from contextlib import contextmanager
from pathlib import Path

sys.path.append(str(Path(__file__).resolve().parent.parent / "test"))
from support.office import LAB, buy, open_office
from support.postgres import empty_database
from support.server import call, running_server
from support.trials import check_figures


@contextmanager
def new_office():
    empty_database()
    with running_server():
        yield open_office()


def four_at_a_time(work, items):
    with ThreadPoolExecutor(4) as pool:
        return list(pool.map(work, items))


def buy_many(keeper, numbers, date):
    return four_at_a_time(lambda n: buy(keeper, f"{date} {n}", date, 5000, 120), numbers)


def timed(what, work):
    began = time.monotonic()
    result = work()
    seconds = time.monotonic() - began
    print(f"{what} took {seconds:.1f} s", flush=True)
    return result, seconds


def time_closes(has_trial):
    with new_office() as office:
        keeper, controller = office.keeper, office.controller
        if has_trial:
            buy_many(keeper, range(20), "2024-01-01")
            for month in range(1, 13):
                call(controller, "POST", f"/months/2024-{month:02}/close")
            time.sleep(70)

        buy_many(keeper, range(20_000), "2025-01-01")
        paths = [f"/months/{month}/close" for month in ["2025-01", "2025-02"]]
        return zip(*(timed(path, lambda: call(controller, "POST", path)) for path in paths))


def time_confirmations(keeper, lab, numbers):
    to_lab = {"date": "2024-03-01", "department_id": LAB}
    assets = buy_many(keeper, numbers, "2024-01-01")
    offers = four_at_a_time(lambda id: call(keeper, "POST", f"/assets/{id}/transfers", to_lab), assets)
    paths = [f"/transfers/{offer['id']}/confirm" for offer in offers[:1000]]
    return timed("confirming 1,000", lambda: four_at_a_time(lambda path: call(lab, "POST", path), paths))[1]


_, fresh = time_closes(has_trial=False)
reports, seconds = time_closes(has_trial=True)
check_figures(*reports)
assert max(seconds) < 2 * min(fresh)

with new_office() as office:
    keeper, lab = office.keeper, office.managers[LAB]
    first = time_confirmations(keeper, lab, range(1000))
    assert time_confirmations(keeper, lab, range(1000, 50_000)) < 2 * first
