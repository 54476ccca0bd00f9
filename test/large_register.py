#!/usr/bin/env python3
# Runs the built server with the largest asset that the limits allow, beside many ordinary ones, and
# closes months while bookkeepers are making late entries. It's given the program's path in PROGRAM,
# a free port in PORT and an empty database in DATABASE_URL.
import http.client
import json
import os
import shutil
import socket
import subprocess
import sys
import time
from concurrent.futures import ThreadPoolExecutor
from contextlib import contextmanager
from decimal import Decimal

PORT = int(os.environ["PORT"])
ADMIN = "the-admin-token-for-tests"
ASSETS = 1000  # Several of a close's batches, and several pages of lines.
MAX_AMOUNT = Decimal("9999999999.99")


def send(token, method, path, body=None, key=None, port=PORT):
    connection = http.client.HTTPConnection("127.0.0.1", port, timeout=120)
    headers = {"Content-Type": "application/json", "Authorization": f"Bearer {token}"}
    if key:
        headers["Idempotency-Key"] = key
    connection.request(method, path, body and json.dumps(body), headers)
    response = connection.getresponse()
    text = response.read()
    connection.close()
    return response.status, json.loads(text, parse_float=Decimal)


def call(token, method, path, body=None, key=None):
    status, reply = send(token, method, path, body, key)
    assert status in (200, 201), (method, path, status, reply)
    return reply


def wait_until_listening(server, port):
    while server.poll() is None:
        try:
            return socket.create_connection(("127.0.0.1", port)).close()
        except ConnectionRefusedError:
            time.sleep(0.05)
    raise AssertionError("the server didn't start")


@contextmanager
def running_server(port=PORT):
    settings = {**os.environ, "ADMIN_TOKEN": ADMIN, "PORT": str(port)}
    server = subprocess.Popen([os.environ["PROGRAM"]], env=settings)
    try:
        wait_until_listening(server, port)
        yield
    finally:
        server.terminate()
        server.wait()


# Each argument is a transaction. Returns their rows, a line for each.
def run_sql(*transactions):
    if not shutil.which("psql"):
        with open(os.environ["SKIP_FILE"], "w") as reason:
            reason.write("psql isn't installed")
        sys.exit()
    command = ["psql", os.environ["DATABASE_URL"], "-XAtq", "-vON_ERROR_STOP=1"]
    command += [f"-c{statements}" for statements in transactions if statements]
    return subprocess.run(command, check=True, stdout=subprocess.PIPE, text=True).stdout


def add_account(role, **more):
    account = call(ADMIN, "POST", "/accounts", {"name": role, "role": role, **more})
    return call(ADMIN, "POST", f"/accounts/{account['id']}/token")["token"]


def buy(keeper, tag, date, cost, life):
    purchase = {"date": date, "cost": cost, "scrap_value": 100, "life_months": life, "department_id": 1}
    return call(keeper, "POST", "/assets", {"tag": tag, "name": tag, "purchase": purchase})["id"]


def check_adds_up(figures):
    moved = sum(
        flows["purchases"] + flows["improvements"] - flows["expense"] - flows["disposals"]
        for flows in (figures["current"], figures["catch_up"])
    )
    assert figures["opening"] + moved == figures["closing"], figures
    assert sum(share["expense"] for share in figures["departments"]) == figures["current"]["expense"]
    assert sum(share["catch_up"] for share in figures["departments"]) == figures["catch_up"]["expense"]


def check_in_sequence(months):
    for month in months:
        check_adds_up(month)
    assert [month["opening"] for month in months] == [0] + [month["closing"] for month in months[:-1]]


def enter_largest_asset(keeper, managers):
    path = f"/assets/{buy(keeper, '𝄞' * 200, '1900-01-01', 8999999999.99, 1200)}"
    for n in range(1000):
        date = f"{1900 + n % 300}-12-{1 + n % 31:02}"
        call(keeper, "POST", f"{path}/improvements", {"date": date, "amount": 1000000})
        call(keeper, "POST", f"{path}/revisions", {"date": date, "life_months": 1200})
        transfer = call(keeper, "POST", f"{path}/transfers", {"date": date, "department_id": 1 + n % 7})
        call(managers[n % 7], "POST", f"/transfers/{transfer['id']}/confirm")

    schedule = call(keeper, "GET", f"{path}/schedule")["open"]
    check_in_sequence(schedule)
    assert (len(schedule), schedule[-1]["cost_to_date"], schedule[-1]["closing"]) == (3600, MAX_AMOUNT, 100)


def lines_of(token, month):
    lines, after = [], ""
    while after is not None:
        page = call(token, "GET", f"/months/{month}/lines?after={after}")
        lines += page["items"]
        after = page.get("next")
    return lines


def run(pool):
    departments = [call(ADMIN, "POST", "/departments", {"name": f"D{n}"})["id"] for n in range(7)]
    managers = [add_account("manager", department_id=department) for department in departments]
    keeper, controller = add_account("bookkeeper"), add_account("controller")
    enter_largest_asset(keeper, managers)
    assets = list(pool.map(lambda n: buy(keeper, f"A{n}", "2020-01-01", 1000 + n, 120), range(ASSETS)))

    late = {"date": "2021-06-15", "amount": 7}
    entering = [pool.submit(call, keeper, "POST", f"/assets/{asset}/improvements", late) for asset in assets]
    reports = [call(controller, "POST", f"/months/2025-0{month}/close") for month in range(1, 6)]
    for entry in entering:
        entry.result()
    reports.append(call(controller, "POST", "/months/2025-06/close"))

    check_in_sequence(reports)
    assert reports == [call(keeper, "GET", f"/months/{report['month']}") for report in reports]

    lines = lines_of(controller, "2025-06")
    assert [line["asset_id"] for line in lines[1:]] == sorted(assets)
    assert sorted(line["cost_to_date"] for line in lines[1:]) == [1007 + n for n in range(ASSETS)]
    assert sum(line["closing"] for line in lines) == reports[-1]["closing"]
    for line in lines:
        check_adds_up(line)
        assert line["expense_to_date"] + line["closing"] == line["cost_to_date"], line


if __name__ == "__main__":
    with running_server(), ThreadPoolExecutor(4) as pool:
        run(pool)
