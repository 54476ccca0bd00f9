#!/usr/bin/env -S python3 -B
# Sends a change of tag and a purchase at once, with the same unused tag, 300 times over.
from concurrent.futures import ThreadPoolExecutor

from support.office import buy, open_office, purchase
from support.server import running_server, send

PURCHASE = purchase("2026-01-01", cost=1200, life=12, scrap=0)

with running_server(), ThreadPoolExecutor(2) as pool:
    keeper = open_office().keeper
    buy(keeper, "P-1", "2026-01-01", 1200, 12)

    for n in range(300):
        label = {"tag": f"T-{n}", "name": "Press"}
        rivals = [("PUT", "/assets/1", label), ("POST", "/assets", {**label, "purchase": PURCHASE})]
        won, lost = sorted(pool.map(lambda each: send(keeper, *each), rivals), key=lambda reply: reply[0])
        assert won[0] in (200, 201) and (lost[0], lost[1].get("code")) == (409, "tag_taken"), (won, lost)
