import json
import tasks
import server/scenarios { anonymous, set_peer, wait }
import ./ledger { Line }
import ./office { Staff, admin, with_office, with_server }
import ./flows

with scenarios

test "the health check fails while the database is lost in any way, and then recovers" {
  with_server(() => {
    expect anonymous().get("/healthz").status() == 200

    set_peer("sql", each(:down, :drop, :stall))
    wait(250ms)  // An answer is reused for this long.
    expect anonymous().get("/healthz").status() == 503
    expect admin().get("/departments").status() == 503

    set_peer("sql", :ok)
    wait(250ms)
    expect anonymous().get("/healthz").status() == 200
  })
}

// ## A press and a laptop, from January to October
// The press is asset 1, and the laptop is asset 2.

const purchase: Str =
  `{"date":"2026-01-01","cost":1200,"scrap_value":0,"life_months":12,"department_id":1}`

const to_lab: Str = `{"date":"2026-01-01","department_id":2}`

fn begin_the_books(staff: Staff) {
  press = `{"tag":"P-1","name":"Press","purchase":` + purchase + "}"
  expect staff.keeper.post("/assets", press).status() == 201
  expect staff.keeper.post("/assets", office.laptop).status() == 201
  for month in ["1926-01", "2025-12"] {
    expect staff.close(month).text_at("code") == "nothing_to_close"
  }

  staff.close_all(["2026-01", "2026-02"])
  expect staff.close("2026-03").json_at("closing") == "900.00"
}

fn try_to_charge_lab(staff: Staff) {
  kim = staff.keeper
  expect kim.post("/assets/1/transfers", to_lab).status() == 201
  expect staff.lab.post("/transfers/1/reject", "").status() == 200

  for_lab = purchase.replace(`"department_id":1`, `"department_id":2`)
  entries = kim.get("/assets/1/entries")
  expect kim.put("/assets/1/purchase", for_lab).text_at("code") == "needs_transfer"
  expect kim.get("/assets/1/entries").body == entries.body
  expect kim.post("/entries/1/void", "").status() == 200
  expect kim.put("/assets/1/purchase", for_lab).text_at("code") == "needs_transfer"
  expect kim.put("/assets/1/purchase", purchase).status() == 200

  april = staff.close("2026-04")
  expect april.json_at("departments") == `[{"department_id":1,"expense":100.00,"catch_up":0.00}]`
  expect april.json_at("closing") == "800.00"
}

// The laptop's line, which has to be the same in every month but for its `disposed_on`.
fn expect_idle_laptop(staff: Staff, month: Str) {
  line = json.decode<Line>(staff.keeper.get("/months/{month}/lines").json_at("items.1"))
  expect line.opening == 0 and line.closing == 0 and line.departments.is_empty()
  expect line.current == flows.zero and line.catch_up == flows.zero
  expect line.cost_to_date == 900 and line.expense_to_date == 900
}

fn see_the_worn_laptop(staff: Staff) {
  expect staff.listed("2026-04") == "1, 2" and staff.listed("2026-04", only_late: true) == ""
  expect_idle_laptop(staff, "2026-04")
  schedule = staff.keeper.get("/assets/2/schedule")
  expect schedule.int_at("closed.size") == 4 and schedule.int_at("open.size") == 1
  expect schedule.text_at("open.0.month") == "2026-05"
}

// Returns the disposal's id.
fn transfer_and_scrap_late(staff: Staff) -> Int {
  april = staff.keeper.get("/months/2026-04/lines")
  expect staff.keeper.post("/assets/1/transfers", to_lab).status() == 201
  expect staff.lab.post("/transfers/2/confirm", "").status() == 200
  disposal = staff.keeper.post("/assets/2/disposal", `{"date":"2026-04-20"}`)

  may = staff.close("2026-05")
  expect may.json_at("opening") == "800.00" and may.json_at("closing") == "700.00"
  expect may.json_at("departments.0") == `{"department_id":1,"expense":0.00,"catch_up":-400.00}`
  expect may.json_at("departments.1") == `{"department_id":2,"expense":100.00,"catch_up":400.00}`
  expect staff.listed("2026-05", only_late: true) == "1, 2 on 2026-04-20"
  expect_idle_laptop(staff, "2026-05")
  expect staff.keeper.get("/months/2026-04/lines").body == april.body
  disposal.int_at("id")
}

fn scrap_again(staff: Staff, disposal_id: Int) {
  staff.close_all(["2026-06"])
  expect staff.keeper.post("/entries/{disposal_id}/void", "").status() == 200
  staff.close_all(["2026-07"])
  expect staff.keeper.post("/assets/2/disposal", `{"date":"2026-08-05"}`).status() == 201
  staff.close_all(["2026-08"])
  expect staff.close("2026-09").json_at("closing") == "300.00"

  expect ["06", "07", "08", "09"].map(month => staff.listed("2026-{month}"))
    == ["1", "1, 2", "1, 2 on 2026-08-05", "1"]
  expect staff.listed("2026-08", only_late: true) == ""
}

fn close_many_at_once(staff: Staff) {
  october = staff.close_around("2026-10", () => {
    (refused, entered) = tasks.all(
      () => tasks.map_index(20, _ => staff.close("2026-10")),
      () => staff.keeper.post("/assets/1/improvements", `{"date":"2026-11-02","amount":60}`),
    )
    expect refused.all(reply => reply.text_at("code") == "close_running")
    expect entered.status() == 201
  })

  expect october.json_at("closing") == "200.00"
  expect staff.close("2026-10").text_at("code") == "already_closed"
}

test "a press and a laptop go through ten closes" {
  with_office(staff => {
    begin_the_books(staff)
    try_to_charge_lab(staff)
    see_the_worn_laptop(staff)
    scrap_again(staff, transfer_and_scrap_late(staff))
    close_many_at_once(staff)
  })
}
