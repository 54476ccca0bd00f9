import tasks
import server/scenarios { anonymous }
import ./testing/office { add_department, admin, with_server }

with scenarios

test "only an admin hands out tokens, and a new token ends the last one" {
  with_server(() => {
    ann = office.add_account("ann", "controller")
    expect ann.get("/departments").status() == 200
    expect anonymous().get("/departments").status() == 401
    expect ann.post("/accounts/2/token", "").status() == 403
    expect admin().post("/accounts/2/token", "").status() == 201
    expect ann.get("/departments").status() == 401
  })
}

test "a revoked token stops working" {
  with_server(() => {
    ann = office.add_account("ann", "bookkeeper")
    expect admin().delete("/accounts/2/token").status() == 204
    expect ann.get("/departments").status() == 401
  })
}

test "an admin who's revoked during a request doesn't get a new token from it" {
  with_server(() => {
    eve = office.add_account("eve", "admin").with_slow_body(1s)
    (minted, revoked) = tasks.all(
      () => eve.post("/accounts/2/token", "\{        }"),
      () => {
        _ = tasks.sleep(500ms)
        admin().delete("/accounts/2/token")
      },
    )

    expect (revoked.status(), minted.status()) == (204, 401)
  })
}

test "a manager has a department, and nobody else does" {
  with_server(() => {
    expect add_department("Lab") == 1
    for body in [
      `{"name":"a","role":"manager"}`,
      `{"name":"a","role":"manager","department_id":2}`,
      `{"name":"a","role":"controller","department_id":1}`,
    ] {
      expect admin().post("/accounts", body).status() == 400
    }

    _ = office.add_account("max", "manager", 1)
    expect admin().get("/accounts").json_at("items.1")
      == `{"id":2,"name":"max","role":"manager","department_id":1}`
  })
}

test "ADMIN_TOKEN outlasts a token that was handed out for its account" {
  with_server(() => {
    handed_out = office.with_token("ada", admin().post("/accounts/1/token", "").text_at("token"))
    expect [handed_out, admin()].map(client => client.get("/accounts").status()) == [200, 200]
    expect admin().delete("/accounts/1/token").status() == 204
    expect [handed_out, admin()].map(client => client.get("/accounts").status()) == [401, 200]
  })
}

test "an account that doesn't exist has no token to revoke or replace" {
  with_server(() => {
    for method in ["DELETE", "POST"] {
      expect admin().call(method, "/accounts/99/token", "").status() == 404
    }
  })
}

test "of two admins who revoke each other at once, just one keeps their token" {
  with_server(() => {
    admins = ["eve", "ada"].map(name => office.add_account(name, "admin"))
    revoked = simulate(only: [], () => {
      tasks.map_index(2, at => admins[at].delete("/accounts/{3 - at}/token").status())
    })

    listed = admins.map(client => client.get("/accounts").status())
    expect (revoked, listed) == ([204, 401], [200, 401])
      or (revoked, listed) == ([401, 204], [401, 200])
  })
}
