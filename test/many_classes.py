#!/usr/bin/env -S python3 -B
# Nothing limits the number of classes, and neither report is paged. So this gives every asset a
# class of its own, and then moves each to the next class. Last, it corrects some of the classes.
from support.checks import check_general_ledger
from support.office import MAX_AMOUNT, import_assets, open_office
from support.postgres import run_sql
from support.server import call, running_server

CLASSES = 20_000
ADD_CLASSES = f"""
    insert into asset_class (name, cost, accumulated, expense, clearing, gain)
      select n, code, code, code, code, code from generate_series(1, {CLASSES}) n, repeat('9', 200) code;
"""


def check_corrections(token):
    february = call(token, "GET", "/months/2025-02/journal")
    longest = dict.fromkeys(["cost", "accumulated", "expense", "clearing", "gain"], "𝄞" * 200)
    corrected = range(1, CLASSES, 200)
    for id in corrected:
        call(token, "PUT", f"/classes/{id}", {"name": f"{id:𝄞>200}", "accounts": longest})

    check_general_ledger(token, call(token, "POST", "/months/2025-03/close"))
    assert call(token, "GET", "/months/2025-02/journal") == february
    for posting in call(token, "GET", "/months/2025-03/journal")["postings"]:
        assert posting["account"] == ("𝄞" if posting["class_id"] in corrected else "9") * 200, posting


with running_server():
    controller = open_office().controller
    run_sql(ADD_CLASSES)
    import_assets(CLASSES, "2025-01-01", cost=MAX_AMOUNT, class_id="n")
    run_sql("analyze asset, entry")
    for month in ["2025-01", "2025-02"]:
        report = call(controller, "POST", f"/months/{month}/close")
        assert len(check_general_ledger(controller, report)) == CLASSES
        run_sql(f"update asset set class_id = class_id % {CLASSES} + 1")
    check_corrections(controller)
