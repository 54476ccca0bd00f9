#!/usr/bin/env python3
# Confirms 1,000 transfers to a department that's been offered just those, and 1,000 more once it's
# been offered 50,000. The second lot mustn't read many more of the database's pages than the first.
import sys
from concurrent.futures import ThreadPoolExecutor

sys.dont_write_bytecode = True
from after_trial import STOP_AUTOVACUUM, import_assets, pages_read, wait_for_connections_to_end
from large_register import ADMIN, add_account, buy, call, run_sql, running_server, send


# Shop buys them, and each is offered to Lab.
def buy_and_offer(count):
    import_assets(count, "2024-01-01")
    run_sql(f"""
        insert into transfer (asset_id, date, department_id, asked_by)
        select id, '2024-03-01', 2, 1 from (select id from asset order by id desc limit {count}) latest
        order by id
    """)


# Returns a bookkeeper's token and that of Lab's manager.
def open_office():
    with running_server():
        run_sql(STOP_AUTOVACUUM)
        for name in ["Shop", "Lab"]:
            call(ADMIN, "POST", "/departments", {"name": name})
        return add_account("bookkeeper"), add_account("manager", department_id=2)


def pages_for(request, ids, at_once):
    wait_for_connections_to_end()
    before = pages_read()
    with running_server(), ThreadPoolExecutor(at_once) as pool:
        list(pool.map(request, ids))
    wait_for_connections_to_end()
    return pages_read() - before


if __name__ == "__main__":
    keeper, lab = open_office()
    pages = []
    for count, first in [(1000, 1), (49_000, 1001)]:
        buy_and_offer(count)
        run_sql("analyze asset, entry, transfer")
        pages.append(pages_for(lambda id: call(lab, "POST", f"/transfers/{id}/confirm"), range(first, first + 1000), 4))
    assert pages[1] < 2 * pages[0], pages

    with running_server():
        never_offered = buy(keeper, "P-1", "2024-01-01", 5000, 120)
        assert send(lab, "GET", f"/assets/{never_offered}")[0] == 404
