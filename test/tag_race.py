#!/usr/bin/env python3
# Sends a change of tag and a purchase at once, with the same unused tag, 300 times over.
import sys
from concurrent.futures import ThreadPoolExecutor

sys.dont_write_bytecode = True
from large_register import ADMIN, add_account, buy, call, running_server, send

PURCHASE = {"date": "2026-01-01", "cost": 1200, "scrap_value": 0, "life_months": 12, "department_id": 1}

with running_server(), ThreadPoolExecutor(2) as pool:
    call(ADMIN, "POST", "/departments", {"name": "Shop"})
    keeper = add_account("bookkeeper")
    buy(keeper, "P-1", "2026-01-01", 1200, 12)

    for n in range(300):
        label = {"tag": f"T-{n}", "name": "Press"}
        rivals = [("PUT", "/assets/1", label), ("POST", "/assets", {**label, "purchase": PURCHASE})]
        won, lost = sorted(pool.map(lambda each: send(keeper, *each), rivals), key=lambda reply: reply[0])
        assert won[0] in (200, 201) and (lost[0], lost[1].get("code")) == (409, "tag_taken"), (won, lost)
