#!/usr/bin/env -S python3 -B
# Runs the built server with the largest asset that the limits allow, beside many ordinary ones, and
# closes months while bookkeepers are making late entries.
from concurrent.futures import ThreadPoolExecutor

from support.checks import check_adds_up, check_in_sequence
from support.office import MAX_AMOUNT, buy, open_office
from support.server import call, running_server

ASSETS = 1000  # Several of a close's batches, and several pages of lines.


def enter_largest_asset(keeper, managers):
    path = f"/assets/{buy(keeper, '𝄞' * 200, '1900-01-01', 8999999999.99, 1200)}"
    for n in range(1000):
        date = f"{1900 + n % 300}-12-{1 + n % 31:02}"
        call(keeper, "POST", f"{path}/improvements", {"date": date, "amount": 1000000})
        call(keeper, "POST", f"{path}/revisions", {"date": date, "life_months": 1200})
        transfer = call(keeper, "POST", f"{path}/transfers", {"date": date, "department_id": 1 + n % 7})
        call(managers[1 + n % 7], "POST", f"/transfers/{transfer['id']}/confirm")

    schedule = call(keeper, "GET", f"{path}/schedule")["open"]
    check_in_sequence(schedule)
    assert (len(schedule), schedule[-1]["cost_to_date"], schedule[-1]["closing"]) == (3600, MAX_AMOUNT, 100)


def lines_of(token, month):
    lines, after = [], ""
    while after is not None:
        page = call(token, "GET", f"/months/{month}/lines?after={after}")
        lines += page["items"]
        after = page.get("next")
    return lines


def run(pool):
    office = open_office(departments=7)
    keeper, controller = office.keeper, office.controller
    enter_largest_asset(keeper, office.managers)
    assets = list(pool.map(lambda n: buy(keeper, f"A{n}", "2020-01-01", 1000 + n, 120), range(ASSETS)))

    late = {"date": "2021-06-15", "amount": 7}
    entering = [pool.submit(call, keeper, "POST", f"/assets/{asset}/improvements", late) for asset in assets]
    reports = [call(controller, "POST", f"/months/2025-0{month}/close") for month in range(1, 6)]
    for entry in entering:
        entry.result()
    reports.append(call(controller, "POST", "/months/2025-06/close"))

    check_in_sequence(reports)
    assert reports == [call(keeper, "GET", f"/months/{report['month']}") for report in reports]

    lines = lines_of(controller, "2025-06")
    assert [line["asset_id"] for line in lines[1:]] == sorted(assets)
    assert sorted(line["cost_to_date"] for line in lines[1:]) == [1007 + n for n in range(ASSETS)]
    assert sum(line["closing"] for line in lines) == reports[-1]["closing"]
    for line in lines:
        check_adds_up(line)
        assert line["expense_to_date"] + line["closing"] == line["cost_to_date"], line


with running_server(), ThreadPoolExecutor(4) as pool:
    run(pool)
