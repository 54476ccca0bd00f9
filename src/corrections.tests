// Books that are corrected again and again, over many closes.
import json
import tasks
import server/scenarios { Reply }
import ./flows { Flows }
import ./schedule { Line, Share }
import ./testing/bodies
import ./testing/holds
import ./testing/office { Staff, with_office }
import ./testing/printed

with scenarios

// ## A mill and a laptop, from January to October
// The mill is asset 1, and the laptop is asset 2.

const to_lab: Str = `{"date":"2026-01-01","department_id":2}`

fn begin_the_books(staff: Staff) {
  expect staff.keeper.post("/assets", bodies.mill()).status() == 201
  expect staff.keeper.post("/assets", bodies.laptop).status() == 201
  for month in ["1926-01", "2025-12"] {
    expect staff.close(month).text_at("code") == "nothing_to_close"
  }

  staff.close_all(["2026-01", "2026-02"])
  expect staff.close("2026-03").json_at("closing") == "900.00"
}

fn try_to_charge_lab(staff: Staff) {
  kim = staff.keeper
  expect kim.post("/assets/1/transfers", to_lab).status() == 201
  expect staff.lab.post("/transfers/1/reject", "").status() == 200

  for_lab = bodies.mill_purchase.replace(`"department_id":1`, `"department_id":2`)
  entries = kim.get("/assets/1/entries")
  expect kim.put("/assets/1/purchase", for_lab).text_at("code") == "needs_transfer"
  expect kim.get("/assets/1/entries").body == entries.body
  expect kim.post("/entries/1/void", "").status() == 200
  expect kim.put("/assets/1/purchase", for_lab).text_at("code") == "needs_transfer"
  expect kim.put("/assets/1/purchase", bodies.mill_purchase).status() == 200

  april = staff.close("2026-04")
  expect april.json_at("departments") == `[{"department_id":1,"expense":100.00,"catch_up":0.00}]`
  expect april.json_at("closing") == "800.00"
}

// The laptop's line, which has to be the same in every month but for its `disposed_on`.
fn expect_idle_laptop(staff: Staff, month: Str) {
  line = json.decode<Line>(staff.keeper.get("/months/{month}/lines").json_at("items.1"))
  expect line.opening == 0 and line.closing == 0 and line.departments.is_empty()
  expect line.current == flows.zero and line.catch_up == flows.zero
  expect line.cost_to_date == 900 and line.expense_to_date == 900
}

fn see_the_worn_laptop(staff: Staff) {
  expect printed.lines(staff, "2026-04") == "1, 2"
    and printed.lines(staff, "2026-04", only_late: true) == ""
  expect_idle_laptop(staff, "2026-04")
  schedule = staff.keeper.get("/assets/2/schedule")
  expect schedule.int_at("closed.size") == 4 and schedule.int_at("open.size") == 1
  expect schedule.text_at("open.0.month") == "2026-05"
}

// Returns the disposal's id.
fn transfer_and_scrap_late(staff: Staff) -> Int {
  april = staff.keeper.get("/months/2026-04/lines")
  expect staff.keeper.post("/assets/1/transfers", to_lab).status() == 201
  expect staff.lab.post("/transfers/2/confirm", "").status() == 200
  disposal = staff.keeper.post("/assets/2/disposal", `{"date":"2026-04-20"}`)

  may = staff.close("2026-05")
  expect may.json_at("opening") == "800.00" and may.json_at("closing") == "700.00"
  expect may.json_at("departments.0") == `{"department_id":1,"expense":0.00,"catch_up":-400.00}`
  expect may.json_at("departments.1") == `{"department_id":2,"expense":100.00,"catch_up":400.00}`
  expect printed.lines(staff, "2026-05", only_late: true) == "1, 2 on 2026-04-20"
  expect_idle_laptop(staff, "2026-05")
  expect staff.keeper.get("/months/2026-04/lines").body == april.body
  disposal.int_at("id")
}

fn scrap_again(staff: Staff, disposal_id: Int) {
  staff.close_all(["2026-06"])
  expect staff.keeper.post("/entries/{disposal_id}/void", "").status() == 200
  staff.close_all(["2026-07"])
  expect staff.keeper.post("/assets/2/disposal", `{"date":"2026-08-05"}`).status() == 201
  staff.close_all(["2026-08"])
  expect staff.close("2026-09").json_at("closing") == "300.00"

  expect ["06", "07", "08", "09"].map(month => printed.lines(staff, "2026-{month}"))
    == ["1", "1, 2", "1, 2 on 2026-08-05", "1"]
  expect printed.lines(staff, "2026-08", only_late: true) == ""
}

fn close_many_at_once(staff: Staff) {
  october = holds.close_around(staff, "2026-10", () => {
    (refused, entered) = tasks.all(
      () => tasks.map_index(20, _ => staff.close("2026-10")),
      () => staff.keeper.post("/assets/1/improvements", `{"date":"2026-11-02","amount":60}`),
    )
    expect refused.all(reply => reply.text_at("code") == "close_running")
    expect entered.status() == 201
  })

  expect october.json_at("closing") == "200.00"
  expect staff.close("2026-10").text_at("code") == "already_closed"
}

test "a mill and a laptop go through ten closes" {
  with_office(staff => {
    begin_the_books(staff)
    try_to_charge_lab(staff)
    see_the_worn_laptop(staff)
    scrap_again(staff, transfer_and_scrap_late(staff))
    close_many_at_once(staff)
  })
}

// ## Three mills, from January to June
// Each has a purchase with the same id as its own.

fn late_in_january() -> Text { bodies.mill_purchase.replace("01-01", "01-21") }

fn buy_under_similar_tags(staff: Staff) {
  kim = staff.keeper
  for body in [bodies.mill("P-1", late_in_january()), bodies.mill("p-1"), bodies.mill("P-1 ")] {
    expect kim.post("/assets", body).status() == 201
  }

  found = kim.get("/assets?tag=P-1")
  expect found.int_at("items.size") == 1 and found.int_at("items.0.id") == 1
  taken = kim.put("/assets/99", `{"tag":"P-1","name":"Mill"}`)
  expect taken.status() == 409 and taken.text_at("code") == "tag_taken"
  expect kim.put("/assets/99", `{"tag":"P-9","name":"Mill"}`).status() == 404
}

fn offer_and_cancel(staff: Staff) {
  kim = staff.keeper
  expect staff.lab.get("/assets/2").status() == 404
  expect kim.post("/assets/2/transfers", `{"date":"2026-02-01","department_id":2}`).status() == 201
  expect kim.post("/transfers/1/cancel", "").status() == 200
  for part in ["", "/entries", "/schedule"] {
    expect [2, 3].map(id => staff.lab.get("/assets/{id}{part}").status()) == [200, 404]
  }
}

fn void_during_an_offer(staff: Staff) {
  kim = staff.keeper
  expect kim.post("/assets/1/transfers", `{"date":"2026-01-21","department_id":2}`).status() == 201
  expect kim.post("/entries/1/void", "").status() == 200
  too_soon = staff.lab.post("/transfers/2/confirm", "")
  expect too_soon.status() == 409 and too_soon.text_at("code") == "purchase_void"
  expect kim.get("/transfers").text_at("items.1.status") == "pending"

  too_much_scrap = late_in_january().replace(`"scrap_value":0`, `"scrap_value":1300`)
  for_lab =
    kim.put("/assets/1/purchase", too_much_scrap.replace(`"department_id":1`, `"department_id":2`))
  expect for_lab.status() == 409 and for_lab.text_at("code") == "needs_transfer"
  for_shop = kim.put("/assets/1/purchase", too_much_scrap)
  expect for_shop.status() == 400 and for_shop.text_at("code") == "scrap_above_cost"

  expect kim.put("/assets/1/purchase", late_in_january()).status() == 200
  expect staff.lab.post("/transfers/2/confirm", "").status() == 200
}

fn shares_in(report: Reply) -> List<Share> {
  json.decode<List<Share>>(report.json_at("departments"))
}

fn move_a_purchase_before_its_transfer(staff: Staff) {
  shop = Share { department_id: 1, expense: 200, catch_up: 0 }
  lab = Share { department_id: 2, expense: 100, catch_up: 0 }
  january = staff.close("2026-01")
  expect january.json_at("closing") == "3300.00" and shares_in(january) == [shop, lab]

  expect staff.keeper.put("/assets/1/purchase", bodies.mill_purchase).status() == 200
  february = staff.close("2026-02")
  expect february.json_at("closing") == "3000.00"
  expect json.decode<Flows>(february.json_at("catch_up")) == flows.zero
  expect shares_in(february)
    == [Share { ..shop, catch_up: 64.52 }, Share { ..lab, catch_up: -64.52 }]
  expect printed.lines(staff, "2026-02", only_late: true) == "1"
}

fn classify_while_void(staff: Staff) {
  expect staff.controller.post("/classes", bodies.machines).status() == 201
  expect staff.keeper.post("/entries/3/void", "").status() == 200
  march = staff.close("2026-03")
  expect march.json_at("closing") == "1800.00"
  expect json.decode<Flows>(march.json_at("catch_up"))
    == Flows { ..flows.zero, purchases: -1200, expense: -200 }

  staff.reclassify(3, 1)
  expect staff.close("2026-04").json_at("closing") == "1600.00"
  expect printed.lines(staff, "2026-04") == "1, 2"
  expect not printed.journal(staff, "2026-04").any(posted => posted.contains("class 1"))

  expect staff.keeper.put("/assets/3/purchase", bodies.mill_purchase).status() == 200
  expect staff.close("2026-05").json_at("closing") == "2100.00"
  expect printed.journal(staff, "2026-05").filter(posted => posted.contains("class 1")) == [
    "addition, class 1: 1500 1200, 2100 -1200",
    "depreciation, class 1: 6100 for 1 500, 1590 -500",
  ]
}

fn share_a_key_with_a_close(staff: Staff) {
  keyed = staff.controller.with_header("idempotency-key", "k")
  june = keyed.post("/months/2026-06/close", "")
  expect june.json_at("closing") == "1800.00"
  expect keyed.post("/classes", bodies.computers).status() == 201
  again = keyed.post("/months/2026-06/close", `{}`)
  expect (again.status(), again.body) == (201, june.body)
}

test "three mills are voided, put back and corrected over six closes" {
  with_office(staff => {
    buy_under_similar_tags(staff)
    offer_and_cancel(staff)
    void_during_an_offer(staff)
    move_a_purchase_before_its_transfer(staff)
    classify_while_void(staff)
    share_a_key_with_a_close(staff)
  })
}
