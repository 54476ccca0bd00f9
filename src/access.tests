import tasks
import server/access_test { Customer }
import server/scenarios { anonymous, served_routes }
import server/two_worlds
import ./testing/backdoor
import ./testing/bodies
import ./testing/office { add_account, admin, with_press, with_server }

with scenarios

// Who may call each route: the Admin, a Bookkeeper, a Controller or a Manager.
const callers: [(Str, Str, Str)] = [
  ("GET", "/accounts", "A"),
  ("POST", "/accounts", "A"),
  ("POST", "/accounts/99/token", "A"),
  ("DELETE", "/accounts/99/token", "A"),
  ("GET", "/departments", "ABCM"),
  ("POST", "/departments", "A"),
  ("GET", "/classes", "ABCM"),
  ("POST", "/classes", "C"),
  ("PUT", "/classes/1", "C"),
  ("GET", "/assets", "BCM"),
  ("POST", "/assets", "B"),
  ("GET", "/assets/1", "BCM"),
  ("PUT", "/assets/1", "B"),
  ("PUT", "/assets/1/class", "B"),
  ("GET", "/assets/1/schedule", "BCM"),
  ("GET", "/assets/1/entries", "BCM"),
  ("PUT", "/assets/1/purchase", "B"),
  ("POST", "/assets/1/improvements", "B"),
  ("POST", "/assets/1/revisions", "B"),
  ("POST", "/assets/1/disposal", "B"),
  ("POST", "/entries/99/void", "B"),
  ("GET", "/transfers", "BCM"),
  ("POST", "/assets/1/transfers", "B"),
  ("POST", "/transfers/99/confirm", "M"),
  ("POST", "/transfers/99/reject", "M"),
  ("POST", "/transfers/99/cancel", "B"),
  ("GET", "/months", "BC"),
  ("GET", "/months/2026-01", "BC"),
  ("GET", "/months/2026-01/lines", "BC"),
  ("GET", "/months/2026-01/journal", "BC"),
  ("POST", "/months/2026-01/close", "C"),
  ("GET", "/rollforward", "BC"),
]

test "each route admits its own roles, and no others" {
  with_press(staff => {
    expect callers.size == served_routes().count(((_, pattern)) => pattern != "/healthz")

    people = [("A", admin()), ("B", staff.keeper), ("C", staff.controller), ("M", staff.shop)]
    for (method, path, allowed) in callers {
      admitted = people.filter(((_, client)) => client.call(method, path, "").status() != 403)
      expect (path, admitted.map(((role, _)) => role).join("")) == (path, allowed)
      expect anonymous().call(method, path, "").status() == 401
    }
  })
}

test "no write is let in once its token has ended, even if the request began before" {
  with_press(staff => {
    (role, account_id, client) = each(
      ("B", 2, copy staff.keeper),
      ("C", 3, copy staff.controller),
      ("M", 4, copy staff.shop),
      ("A", 6, add_account("eve", "admin")),
    )
    revoke_or_replace = each("DELETE", "POST")

    writes = callers.filter(((method, _, allowed)) => method != "GET" and allowed == role)
    slow = client.with_slow_body(1s)
    (answers, ended) = tasks.all(
      () => tasks.map(writes, ((method, path, _)) => {
        "{method} {path} {slow.call(method, path, `{        }`).status()}"
      }),
      () => {
        _ = tasks.sleep(500ms)
        admin().call(revoke_or_replace, "/accounts/{account_id}/token", "")
      },
    )

    expect ended.status() < 300
    expect answers == writes.map(((method, path, _)) => "{method} {path} 401")
  })
}

// A department with one asset, and a transfer that's waiting for each kind of answer.
fn set_up_department(name: Str) -> Customer {
  department = office.add_department(name)
  manager = add_account(name, "manager", department)
  keeper = add_account("{name}-keeper", "bookkeeper")
  own = `"department_id":` + "{department}"
  asset = keeper.post("/assets", bodies.press(name).replace(`"department_id":1`, own)).int_at("id")
  for _ in 0..3 {
    _ = keeper.post("/assets/{asset}/transfers", `{"date":"2026-02-01",` + own + "}")
  }

  Customer {
    people: [manager],
    staff: [
      keeper,
      add_account("{name}-controller", "controller"),
      add_account("{name}-admin", "admin"),
    ],
    staff_only: [
      "/accounts/*",
      "/months/*",
      "/entries/*",
      "/transfers/:id/cancel",
      "POST PUT /assets/*",
      "POST /departments",
      "POST PUT /classes/*",
      "/rollforward",
    ],
  }
}

// This finds each route by itself, including any that are added later.
test "no route shows a manager another department's assets" {
  set_time_limit(5m)
  access_test.run(with_server, set_up_department, [
    :shared("GET /departments"),
    :shared("GET /classes"),
  ])
}

// The test above knows a leak by a name, and a schedule has only numbers. This one compares every
// byte, so it also notices a count, or a refusal that differs from that of a missing asset.
test "a manager can't tell that another department has an asset, or any of its figures" {
  set_time_limit(5m)

  // Each write takes two more servers, and the first test has these refused for the role alone.
  forbidden = [
    "POST /accounts",
    "POST /accounts/:id/token",
    "DELETE /accounts/:id/token",
    "POST /departments",
    "POST /classes",
    "PUT /classes/:id",
    "POST /assets",
    "PUT /assets/:id",
    "PUT /assets/:id/class",
    "PUT /assets/:id/purchase",
    "POST /assets/:id/improvements",
    "POST /assets/:id/revisions",
    "POST /assets/:id/disposal",
    "POST /entries/:id/void",
    "POST /assets/:id/transfers",
    "POST /transfers/:id/cancel",
    "POST /months/:month/close",
  ]

  two_worlds.run(with_server, except: forbidden, worlds => {
    staff = office.add_staff()
    kim = staff.keeper
    in_lab = bodies.press("L-1").replace(`"department_id":1`, `"department_id":2`)
    expect kim.post("/assets", in_lab).int_at("id") == 1
    _ = kim.post("/assets/1/transfers", `{"date":"2026-01-20","department_id":2}`)

    _ = worlds.secretly(owner: staff.shop, outsiders: [staff.lab], () => {
      added = kim.post("/assets", bodies.press())
      _ = kim.post("/assets/2/improvements", `{"date":"2026-01-10","amount":120}`)
      _ = kim.post("/assets/2/transfers", `{"date":"2026-01-20","department_id":1}`)
      added
    })

    // Ids count up, so their gaps do tell how many entries others have, as NOTES.md says.
    backdoor.run("alter sequence entry_id_seq restart with 10")
    staff.close_all(["2026-01"])

    expect staff.lab.post("/transfers/2/confirm", "").status() == 404
    expect staff.lab.post("/transfers/2/reject", "").status() == 404
    worlds.also_get([
      "/assets/1/schedule", "/assets/2/schedule", "/assets?tag=P-1", "/assets?limit=1",
      "/transfers?department_id=1", "/transfers?status=pending&limit=1", "/months/2026-01",
      "/months/2026-01/lines", "/months/2026-01/journal", "/rollforward?from=2026-01&to=2026-01",
    ])
  })
}
