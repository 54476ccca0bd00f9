import server/access_test { Customer }
import server/scenarios { anonymous }
import ./office { add_account, admin, with_press, with_server }

with scenarios

// Who may call each route: the Admin, a Bookkeeper, a Controller or a Manager.
const callers: [(Str, Str, Str)] = [
  ("GET", "/accounts", "A"),
  ("POST", "/accounts", "A"),
  ("POST", "/accounts/99/token", "A"),
  ("DELETE", "/accounts/99/token", "A"),
  ("GET", "/departments", "ABCM"),
  ("POST", "/departments", "A"),
  ("GET", "/assets", "BCM"),
  ("POST", "/assets", "B"),
  ("GET", "/assets/1", "BCM"),
  ("PUT", "/assets/1", "B"),
  ("GET", "/assets/1/schedule", "BCM"),
  ("GET", "/assets/1/entries", "BCM"),
  ("PUT", "/assets/1/purchase", "B"),
  ("POST", "/assets/1/improvements", "B"),
  ("POST", "/assets/1/revisions", "B"),
  ("POST", "/assets/1/disposal", "B"),
  ("POST", "/entries/99/void", "B"),
  ("GET", "/transfers", "BCM"),
  ("POST", "/assets/1/transfers", "B"),
  ("POST", "/transfers/99/confirm", "M"),
  ("POST", "/transfers/99/reject", "M"),
  ("POST", "/transfers/99/cancel", "B"),
  ("GET", "/months", "BC"),
  ("GET", "/months/2026-01", "BC"),
  ("GET", "/months/2026-01/lines", "BC"),
  ("POST", "/months/2026-01/close", "C"),
]

test "each route admits its own roles, and no others" {
  with_press(staff => {
    people = [("A", admin()), ("B", staff.keeper), ("C", staff.controller), ("M", staff.shop)]
    for (method, path, allowed) in callers {
      admitted = people.filter(((_, client)) => client.call(method, path, "").status() != 403)
      expect (path, admitted.map(((role, _)) => role).join("")) == (path, allowed)
      expect anonymous().call(method, path, "").status() == 401
    }
  })
}

// A department with one asset, and a transfer that's waiting for each kind of answer.
fn set_up_department(name: Str) -> Customer {
  department = office.add_department(name)
  manager = add_account(name, "manager", department)
  keeper = add_account("{name}-keeper", "bookkeeper")
  own = `"department_id":` + "{department}"
  asset = keeper.post("/assets", office.press(name).replace(`"department_id":1`, own)).int_at("id")
  for _ in 0..3 {
    _ = keeper.post("/assets/{asset}/transfers", `{"date":"2026-02-01",` + own + "}")
  }

  Customer {
    people: [manager],
    staff: [
      keeper,
      add_account("{name}-controller", "controller"),
      add_account("{name}-admin", "admin"),
    ],
    staff_only: [
      "/accounts/*", "/months/*", "/entries/*", "/transfers/:id/cancel", "POST PUT /assets/*",
      "POST /departments",
    ],
  }
}

// This finds each route by itself, including any that are added later.
test "no route shows a manager another department's assets" {
  set_time_limit(5m)
  access_test.run(with_server, set_up_department, [:shared("GET /departments")])
}
