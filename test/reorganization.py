#!/usr/bin/env -S python3 -B
# Confirms 1,000 transfers to a department that's been offered just those, and 1,000 more once it's
# been offered 50,000. The second lot mustn't read many more of the database's pages than the first.
from support.office import LAB, buy, import_and_offer_to_lab, open_office
from support.postgres import pages_for, run_sql, stop_autovacuum
from support.server import call, running_server, send

with running_server():
    stop_autovacuum()
    office = open_office()
lab = office.managers[LAB]


def confirm(id):
    call(lab, "POST", f"/transfers/{id}/confirm")


pages = []
for count, first in [(1000, 1), (49_000, 1001)]:
    import_and_offer_to_lab(count)
    run_sql("analyze asset, entry, transfer")
    pages.append(pages_for(confirm, range(first, first + 1000), at_once=4))
assert pages[1] < 2 * pages[0], pages

with running_server():
    never_offered = buy(office.keeper, "P-1", "2024-01-01", 5000, 120)
    assert send(lab, "GET", f"/assets/{never_offered}")[0] == 404
