#!/usr/bin/env python3
# Nothing limits the number of classes, and neither report is paged. So this gives every asset a
# class of its own, and then moves each to the next class. Last, it corrects some of the classes.
import sys
from collections import Counter

sys.dont_write_bytecode = True
from large_register import ADMIN, MAX_AMOUNT, add_account, call, run_sql, running_server

CLASSES = 20_000
FILL = f"""
    insert into asset_class (name, cost, accumulated, expense, clearing, gain)
      select n, code, code, code, code, code from generate_series(1, {CLASSES}) n, repeat('9', 200) code;
    insert into asset (tag, name, class_id) select id, 'Mill', id from asset_class;
    insert into entry (asset_id, kind, date, cost, scrap_value, life_months, department_id, entered_by)
      select id, 'purchase', '2025-01-01', {MAX_AMOUNT}, 100, 120, 1, 2 from asset;
    analyze asset, entry;
"""


def check_month(token, report):
    month = report["month"]
    rolled = call(token, "GET", f"/rollforward?from={month}&to={month}")
    assert rolled["total"]["net_value"] == report["closing"], rolled["total"]

    by_event, by_account = Counter(), Counter()
    for posting in call(token, "GET", f"/months/{month}/journal")["postings"]:
        by_event[posting["event"]] += posting["amount"]
        by_account[posting.get("class_id"), posting["kind"]] += posting["amount"]
    assert not any(by_event.values()), by_event
    for row in rolled["classes"]:
        for kind, sign in [("cost", 1), ("accumulated", -1)]:
            assert row[kind]["opening"] + sign * by_account[row.get("class_id"), kind] == row[kind]["closing"]
    return rolled["classes"]


def check_corrections(token):
    february = call(token, "GET", "/months/2025-02/journal")
    longest = dict.fromkeys(["cost", "accumulated", "expense", "clearing", "gain"], "𝄞" * 200)
    corrected = range(1, CLASSES, 200)
    for id in corrected:
        call(token, "PUT", f"/classes/{id}", {"name": f"{id:𝄞>200}", "accounts": longest})

    check_month(token, call(token, "POST", "/months/2025-03/close"))
    assert call(token, "GET", "/months/2025-02/journal") == february
    for posting in call(token, "GET", "/months/2025-03/journal")["postings"]:
        assert posting["account"] == ("𝄞" if posting["class_id"] in corrected else "9") * 200, posting


if __name__ == "__main__":
    with running_server():
        call(ADMIN, "POST", "/departments", {"name": "Shop"})
        controller = add_account("controller")
        run_sql(FILL)
        for month in ["2025-01", "2025-02"]:
            assert len(check_month(controller, call(controller, "POST", f"/months/{month}/close"))) == CLASSES
            run_sql(f"update asset set class_id = class_id % {CLASSES} + 1")
        check_corrections(controller)
