# A trial is a few assets that are closed up to the end of 2024, before the real ones are imported.
# The database's statistics may then still describe the trial.
from decimal import Decimal
from typing import NamedTuple

from .office import import_assets, open_office
from .postgres import empty_database, maintain, pages_read, stop_autovacuum, wait_for_connections_to_end
from .server import call, running_server


class Trial(NamedTuple):
    assets: int
    months: int
    then: str = ""  # What's done to the database afterward.


FRESH_DATABASE = Trial(assets=0, months=0)


def close_two_months(controller):
    return [call(controller, "POST", f"/months/{month}/close") for month in ["2025-01", "2025-02"]]


# Imports the assets, and returns what `work` does with them and the pages that it read. One server
# does it all, since its connections keep their plans.
def work_on(trial, assets, fill=import_assets, work=close_two_months):
    empty_database()
    with running_server():
        stop_autovacuum()
        controller = open_office().controller
        fill(trial.assets, "2024-01-01")
        for month in range(13 - trial.months, 13):
            call(controller, "POST", f"/months/2024-{month:02}/close")
        maintain(trial.then)

        fill(assets, "2025-01-01")
        before = pages_read()
        result = work(controller)
    wait_for_connections_to_end()
    return result, pages_read() - before


# For 20,000 assets, after a trial of 20 for twelve months.
def check_figures(january, february):
    assert january["opening"] == Decimal("90200.80"), january
    assert january["current"]["expense"] == february["current"]["expense"] == Decimal("817416.60")
    assert (january["closing"], february["closing"]) == (Decimal("99272784.20"), Decimal("98455367.60"))
