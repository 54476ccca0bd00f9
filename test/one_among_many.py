#!/usr/bin/env -S python3 -B
# A request that concerns one asset mustn't read many more of the database's pages among 20,000
# assets and transfers than among 1,000, whether or not the statistics have caught up.
from support.office import LAB, SHOP, import_and_offer_to_lab, open_office, purchase
from support.postgres import maintain, pages_for, stop_autovacuum
from support.server import call, running_server

TIMES = 12  # Postgres may switch to another plan after five.
CODES = dict.fromkeys(["cost", "accumulated", "expense", "clearing", "gain"], "1")
PURCHASE = purchase("2024-01-01", cost=6000, life=60, scrap=0)

with running_server():
    stop_autovacuum()
    office = open_office()
    call(office.controller, "POST", "/classes", {"name": "Mills", "accounts": CODES})

# Each is sent about assets of its own. An asset's purchase and transfer have the same id as it does.
REQUESTS = [
    ("lab", "POST", "/transfers/{}/confirm", None),
    ("lab", "POST", "/transfers/{}/reject", None),
    ("keeper", "POST", "/transfers/{}/cancel", None),
    ("keeper", "POST", "/assets/{}/transfers", {"date": "2024-04-01", "department_id": LAB}),
    ("keeper", "POST", "/assets/{}/improvements", {"date": "2024-04-01", "amount": 1}),
    ("keeper", "POST", "/assets/{}/revisions", {"date": "2024-04-01", "life_months": 60}),
    ("keeper", "POST", "/assets/{}/disposal", {"date": "2024-04-01"}),
    ("keeper", "PUT", "/assets/{}/purchase", PURCHASE),
    ("keeper", "PUT", "/assets/{}/class", {"class_id": 1}),
    ("keeper", "PUT", "/assets/{}", {"tag": "R{}", "name": "Saw"}),
    ("keeper", "POST", "/assets", {"tag": "N{}", "name": "Saw", "purchase": PURCHASE}),
    ("keeper", "POST", "/entries/{}/void", None),
] + [
    (reader, "GET", "/assets/{}" + part, None)
    for reader in ["keeper", "shop", "lab"]
    for part in ["", "/entries", "/schedule"]
]
TOKENS = {"keeper": office.keeper, "shop": office.managers[SHOP], "lab": office.managers[LAB]}


def send_about(id, who, method, path, body):
    tagged = {**body, "tag": body["tag"].format(id)} if body and "tag" in body else body
    call(TOKENS[who], method, path.format(id), tagged)


def pages_by_request(first_id):
    found = {}
    for at, request in enumerate(REQUESTS):
        ids = range(first_id + at * TIMES, first_id + (at + 1) * TIMES)
        found[request[:3]] = pages_for(lambda id: send_about(id, *request), ids, at_once=1)
    return found


def close(month):
    with running_server():
        call(office.controller, "POST", f"/months/{month}/close")


import_and_offer_to_lab(1000)
close("2024-01")
maintain("analyze")
few = pages_by_request(1)

import_and_offer_to_lab(19_000)
close("2024-02")
for upkeep, first_id in [("", 301), ("analyze", 601)]:
    maintain(upkeep)
    many = pages_by_request(first_id)
    slower = {request: (few[request], pages) for request, pages in many.items() if pages > 2 * few[request]}
    assert not slower, (upkeep, slower)
