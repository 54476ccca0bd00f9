// Handing out, replacing and revoking tokens.
import tasks
import server/scenarios { anonymous }
import server/test_db
import ./testing/bodies
import ./testing/holds { Stage, send_during }
import ./testing/office { admin, with_press, with_server }
import ./testing/sample_writes { every_write }

with scenarios

test "only an admin hands out tokens, and a new token ends the last one" {
  with_server(() => {
    ann = office.add_account("ann", "controller")
    expect ann.get("/departments").status() == 200
    expect anonymous().get("/departments").status() == 401
    expect ann.post("/accounts/2/token", "").status() == 403
    expect admin().post("/accounts/2/token", "").status() == 201
    expect ann.get("/departments").status() == 401
  })
}

test "a revoked token stops working" {
  with_server(() => {
    ann = office.add_account("ann", "bookkeeper")
    expect admin().delete("/accounts/2/token").status() == 204
    expect ann.get("/departments").status() == 401
  })
}

test "ADMIN_TOKEN outlasts a token that was handed out for its account" {
  with_server(() => {
    handed_out = office.with_token("ada", admin().post("/accounts/1/token", "").text_at("token"))
    expect [handed_out, admin()].map(client => client.get("/accounts").status()) == [200, 200]
    expect admin().delete("/accounts/1/token").status() == 204
    expect [handed_out, admin()].map(client => client.get("/accounts").status()) == [401, 200]
  })
}

test "an account that doesn't exist has no token to revoke or replace" {
  with_server(() => {
    for method in ["DELETE", "POST"] {
      expect admin().call(method, "/accounts/99/token", "").status() == 404
    }
  })
}

test "an admin can end their own token" {
  with_press(_ => {
    eve = office.add_account("eve", "admin")
    expect eve.call(each("DELETE", "POST"), "/accounts/6/token", "").status() < 300
    expect eve.get("/accounts").status() == 401
  })
}

// ## A token that ends while it's in use

test "an admin who's revoked during a request doesn't get a new token from it" {
  with_server(() => {
    eve = office.add_account("eve", "admin").with_slow_body(1s)
    (minted, revoked) = tasks.all(
      () => eve.post("/accounts/2/token", "\{        }"),
      () => {
        _ = tasks.sleep(500ms)
        admin().delete("/accounts/2/token")
      },
    )

    expect (revoked.status(), minted.status()) == (204, 401)
  })
}

test "of two admins who revoke each other at once, just one keeps their token" {
  with_server(() => {
    admins = ["eve", "ada"].map(name => office.add_account(name, "admin"))
    revoked = simulate(only: [], () => {
      tasks.map_index(2, at => admins[at].delete("/accounts/{3 - at}/token").status())
    })

    listed = admins.map(client => client.get("/accounts").status())
    expect (revoked, listed) == ([204, 401], [200, 401])
      or (revoked, listed) == ([401, 204], [401, 200])
  })
}

const account_ids: Map<Text, Int> = Map.of_pairs([("kim", 2), ("cora", 3), ("lee", 5), ("eve", 6)])

test "a token ends promptly wherever its write is held up, and that write saves nothing" {
  with_press(staff => {
    writes = every_write(staff, office.add_account("eve", "admin"))
    at = each(0..writes.size)
    for (client, method, path, body) in writes[..at] {
      expect client.call(method, path, body).status() < 300
    }

    (client, method, path, body) = writes[at]
    id = account_ids[client.name]
    before = test_db.read_rows()
    (held, ended) = send_during(
      client.new_request(method, path, body),
      each(Stage.all),
      admin().with_timeout(2s).new_request(each("DELETE", "POST"), "/accounts/{id}/token", ""),
    )

    expect ended.end is :status(201 | 204)
    expect (method, path, held.status()) == (method, path, 401)
    after = test_db.read_rows()
    expect after.size == before.size
    expect after.filter(row => not before.has(row)).map(row => row.table) == ["account"]
  })
}

test "a controller who's revoked during a close loses access at once, and the month stays open" {
  with_press(staff => {
    january = holds.close_around(staff, "2026-01", () => {
      expect office.admin().with_timeout(1s).delete("/accounts/3/token").end is :status(204)
    })

    expect january.status() == 401
    expect staff.keeper.get("/months/2026-01").status() == 404
  })
}

test "a token ends promptly while its close is held up at the very last, and the month stays open" {
  with_press(staff => {
    staff.add_classes()
    cole = office.add_account("cole", "controller")
    cora = each(copy staff.controller, staff.controller.with_header("idempotency-key", "close"))
    (method, status) = each(("DELETE", 204), ("POST", 201))
    (january, ended) = send_during(
      cora.new_request("POST", "/months/2026-01/close", ""),
      :committing,
      office.admin().with_timeout(2s).new_request(method, "/accounts/3/token", ""),
    )

    expect ended.end == :status(status)
    expect cora.put("/classes/1", bodies.plant).status() == 401
    expect january.status() == 401
    expect cole.post("/months/2026-01/close", "").json_at("closing") == "1200.00"
  })
}
