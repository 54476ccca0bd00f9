#!/usr/bin/env -S python3 -B
# Sends 40 closes at once to two copies of the server. The one that runs is held up until the others
# have been refused, and each copy has taken an entry.
from concurrent.futures import ThreadPoolExecutor, as_completed
from itertools import islice

from support.office import buy, open_office
from support.postgres import run_sql
from support.server import PORT, running_server, send

PORTS = [PORT, PORT + 1]

# A close can't store its shares while `hold` has a row.
HOLD = """
    create table hold as select 1 as held;
    create function wait_for_hold() returns trigger language plpgsql as $$
    begin
      while exists (select from hold) loop perform pg_sleep(0.05); end loop;
      return null;
    end $$;
    create trigger wait_for_hold before insert on closed_share execute function wait_for_hold();
"""


def close(port):
    status, reply = send(controller, "POST", "/months/2026-01/close", port=port)
    return status, reply.get("code")


with running_server(PORTS[0]), running_server(PORTS[1]), ThreadPoolExecutor(40) as pool:
    office = open_office()
    keeper, controller = office.keeper, office.controller
    path = f"/assets/{buy(keeper, 'P-1', '2026-01-01', 1300, 12)}/improvements"
    run_sql(HOLD)

    answered = as_completed([pool.submit(close, port) for port in PORTS * 20], timeout=40)
    try:
        assert [each.result() for each in islice(answered, 39)] == [(409, "close_running")] * 39
        for port in PORTS:
            assert send(keeper, "POST", path, {"date": "2026-02-01", "amount": 60}, port=port)[0] == 201
    finally:
        run_sql("delete from hold")
    assert next(answered).result() == (201, None)

    # Once a close has been answered, even with a refusal, it's no longer in the way.
    for port in PORTS * 200:
        assert close(port) == (409, "already_closed")
