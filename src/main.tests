import json
import tasks
import server/scenarios { Reply, anonymous, set_peer, wait }
import ./flows { Flows }
import ./schedule { Line, Share }
import ./testing/bodies
import ./testing/holds
import ./testing/office { Staff, admin, with_office, with_server }
import ./testing/printed

with scenarios

test "the health check fails while the database is lost in any way, and then recovers" {
  with_server(() => {
    expect anonymous().get("/healthz").status() == 200

    set_peer("sql", each(:down, :drop, :stall))
    wait(250ms)  // An answer is reused for this long.
    expect anonymous().get("/healthz").status() == 503
    expect admin().get("/departments").status() == 503

    set_peer("sql", :ok)
    wait(250ms)
    expect anonymous().get("/healthz").status() == 200
  })
}

// ## A mill and a laptop, from January to October
// The mill is asset 1, and the laptop is asset 2.

const to_lab: Str = `{"date":"2026-01-01","department_id":2}`

fn begin_the_books(staff: Staff) {
  expect staff.keeper.post("/assets", bodies.mill()).status() == 201
  expect staff.keeper.post("/assets", bodies.laptop).status() == 201
  for month in ["1926-01", "2025-12"] {
    expect staff.close(month).text_at("code") == "nothing_to_close"
  }

  staff.close_all(["2026-01", "2026-02"])
  expect staff.close("2026-03").json_at("closing") == "900.00"
}

fn try_to_charge_lab(staff: Staff) {
  kim = staff.keeper
  expect kim.post("/assets/1/transfers", to_lab).status() == 201
  expect staff.lab.post("/transfers/1/reject", "").status() == 200

  for_lab = bodies.mill_purchase.replace(`"department_id":1`, `"department_id":2`)
  entries = kim.get("/assets/1/entries")
  expect kim.put("/assets/1/purchase", for_lab).text_at("code") == "needs_transfer"
  expect kim.get("/assets/1/entries").body == entries.body
  expect kim.post("/entries/1/void", "").status() == 200
  expect kim.put("/assets/1/purchase", for_lab).text_at("code") == "needs_transfer"
  expect kim.put("/assets/1/purchase", bodies.mill_purchase).status() == 200

  april = staff.close("2026-04")
  expect april.json_at("departments") == `[{"department_id":1,"expense":100.00,"catch_up":0.00}]`
  expect april.json_at("closing") == "800.00"
}

// The laptop's line, which has to be the same in every month but for its `disposed_on`.
fn expect_idle_laptop(staff: Staff, month: Str) {
  line = json.decode<Line>(staff.keeper.get("/months/{month}/lines").json_at("items.1"))
  expect line.opening == 0 and line.closing == 0 and line.departments.is_empty()
  expect line.current == flows.zero and line.catch_up == flows.zero
  expect line.cost_to_date == 900 and line.expense_to_date == 900
}

fn see_the_worn_laptop(staff: Staff) {
  expect printed.lines(staff, "2026-04") == "1, 2"
    and printed.lines(staff, "2026-04", only_late: true) == ""
  expect_idle_laptop(staff, "2026-04")
  schedule = staff.keeper.get("/assets/2/schedule")
  expect schedule.int_at("closed.size") == 4 and schedule.int_at("open.size") == 1
  expect schedule.text_at("open.0.month") == "2026-05"
}

// Returns the disposal's id.
fn transfer_and_scrap_late(staff: Staff) -> Int {
  april = staff.keeper.get("/months/2026-04/lines")
  expect staff.keeper.post("/assets/1/transfers", to_lab).status() == 201
  expect staff.lab.post("/transfers/2/confirm", "").status() == 200
  disposal = staff.keeper.post("/assets/2/disposal", `{"date":"2026-04-20"}`)

  may = staff.close("2026-05")
  expect may.json_at("opening") == "800.00" and may.json_at("closing") == "700.00"
  expect may.json_at("departments.0") == `{"department_id":1,"expense":0.00,"catch_up":-400.00}`
  expect may.json_at("departments.1") == `{"department_id":2,"expense":100.00,"catch_up":400.00}`
  expect printed.lines(staff, "2026-05", only_late: true) == "1, 2 on 2026-04-20"
  expect_idle_laptop(staff, "2026-05")
  expect staff.keeper.get("/months/2026-04/lines").body == april.body
  disposal.int_at("id")
}

fn scrap_again(staff: Staff, disposal_id: Int) {
  staff.close_all(["2026-06"])
  expect staff.keeper.post("/entries/{disposal_id}/void", "").status() == 200
  staff.close_all(["2026-07"])
  expect staff.keeper.post("/assets/2/disposal", `{"date":"2026-08-05"}`).status() == 201
  staff.close_all(["2026-08"])
  expect staff.close("2026-09").json_at("closing") == "300.00"

  expect ["06", "07", "08", "09"].map(month => printed.lines(staff, "2026-{month}"))
    == ["1", "1, 2", "1, 2 on 2026-08-05", "1"]
  expect printed.lines(staff, "2026-08", only_late: true) == ""
}

fn close_many_at_once(staff: Staff) {
  october = holds.close_around(staff, "2026-10", () => {
    (refused, entered) = tasks.all(
      () => tasks.map_index(20, _ => staff.close("2026-10")),
      () => staff.keeper.post("/assets/1/improvements", `{"date":"2026-11-02","amount":60}`),
    )
    expect refused.all(reply => reply.text_at("code") == "close_running")
    expect entered.status() == 201
  })

  expect october.json_at("closing") == "200.00"
  expect staff.close("2026-10").text_at("code") == "already_closed"
}

test "a mill and a laptop go through ten closes" {
  with_office(staff => {
    begin_the_books(staff)
    try_to_charge_lab(staff)
    see_the_worn_laptop(staff)
    scrap_again(staff, transfer_and_scrap_late(staff))
    close_many_at_once(staff)
  })
}

// ## The general ledger, from January to July
// The mill is asset 1, and the laptop is asset 2. Machines is class 1, and Computers is class 2.

const journals: List<List<Text>> = [
  [
    "addition, no class: cost 900, clearing -900",
    "addition, class 1: 1500 1200, 2100 -1200",
    "depreciation, no class: expense for 1 300, accumulated -300",
    "depreciation, class 1: 6100 for 1 100, 1590 -100",
  ],
  [
    "reclassification, no class: cost -900, accumulated 300",
    "reclassification, class 2: 1600 900, 1690 -300",
    "depreciation, class 1: 6100 for 1 100, 1590 -100",
    "depreciation, class 2: 6200 for 1 300, 1690 -300",
  ],
  [
    "addition, class 1: 1500 120, 2100 -120",
    "depreciation, class 1: 6100 for 1 -90, 6100 for 2 220, 1590 -130",
    "depreciation, class 2: 6200 for 1 300, 1690 -300",
  ],
  [
    "disposal, class 1: 2100 1000, 1590 330, 1500 -1320, 7100 -10",
    "disposal, class 2: 1690 900, 1600 -900",
  ],
  [
    "depreciation, class 1: 6100 for 2 220, 1590 -220",
    "disposal, class 1: 2100 -1000, 1590 -1230, 1500 2220, 7100 10",
  ],
  ["depreciation, class 1: 6100 for 2 110, 1590 -110"],
  [
    "reclassification, class 1: 1500 -1320, 1590 660",
    "reclassification, class 2: 1600 1320, 1690 -660",
    "depreciation, class 2: 6200 for 2 110, 1690 -110",
  ],
]

// Closes a month of 2026, and returns its closing value. Every journal so far has to be right.
fn close_and_post(staff: Staff, month: Int, expected: [List<Text>] = journals) -> Text {
  closing = staff.close("2026-0{month}").json_at("closing")
  for at in 0..month {
    expect printed.journal(staff, "2026-0{at + 1}") == expected[at]
  }

  closing
}

fn buy_in_classes(staff: Staff) {
  (kim, cora) = (staff.keeper, staff.controller)
  staff.add_classes()
  expect cora.post("/classes", bodies.machines).text_at("code") == "name_taken"
  vans = bodies.machines.replace("Machines", "Vans")
  expect cora.post("/classes", vans.replace(`"cost":"1500",`, "")).status() == 400
  expect kim.post("/classes", vans).status() == 403

  expect kim.post("/assets", bodies.in_class(bodies.mill(), 1)).status() == 201
  expect kim.post("/assets", bodies.laptop).status() == 201
  expect kim.post("/assets", bodies.in_class(bodies.mill("M-2"), 99)).status() == 400
  expect close_and_post(staff, 1) == "1700.00"
}

fn classify_the_laptop(staff: Staff) {
  kim = staff.keeper
  staff.reclassify(2, 1)
  staff.reclassify(2, 2)
  expect kim.put("/assets/2", `{"tag":"L-1","name":"Notebook"}`).status() == 200
  expect close_and_post(staff, 2) == "1300.00"

  computers = kim.get("/months/2026-02/lines?class_id=2")
  expect computers.int_at("items.size") == 1 and computers.int_at("items.0.asset_id") == 2
  expect kim.get("/months/2026-01/lines?class_id=2").int_at("items.size") == 0
}

fn improve_and_transfer_late(staff: Staff) {
  kim = staff.keeper
  expect kim.post("/assets/1/improvements", `{"date":"2026-01-20","amount":120}`).status() == 201
  expect kim.post("/assets/1/transfers", `{"date":"2026-02-01","department_id":2}`).status() == 201
  expect staff.lab.post("/transfers/1/confirm", "").status() == 200
  expect close_and_post(staff, 3) == "990.00"

  expect kim.get("/rollforward?from=2026-03&to=2026-02").status() == 400
  expect kim.get("/rollforward?from=2026-03&to=2026-04").status() == 404
  expect staff.shop.get("/rollforward?from=2026-02&to=2026-03").status() == 403
}

fn roll_february_to_march(staff: Staff) {
  expect printed.rollforward(staff, "2026-02", "2026-03") == [
    "no class: 900 0 0 0 -900 0 | 300 0 0 -300 0 | 0",
    "class 1: 1200 0 120 0 0 1320 | 100 230 0 0 330 | 990",
    "class 2: 0 0 0 0 900 900 | 0 600 0 300 900 | 0",
    "total: 2100 0 120 0 0 2220 | 400 830 0 0 1230 | 990",
  ]
}

fn dispose_and_take_back(staff: Staff) {
  kim = staff.keeper
  sale = kim.post("/assets/1/disposal", `{"date":"2026-04-10","proceeds":1000}`)
  scrapping = kim.post("/assets/2/disposal", `{"date":"2026-04-20"}`)
  expect close_and_post(staff, 4) == "0.00"

  staff.reclassify(2, 1)
  for id in [sale.int_at("id"), scrapping.int_at("id")] {
    expect kim.post("/entries/{id}/void", "").status() == 200
  }

  expect close_and_post(staff, 5) == "770.00"
  expect printed.lines(staff, "2026-05", only_late: true) == "1, 2"
}

fn roll_may(staff: Staff) {
  figures = "0 0 0 -2220 0 2220 | 0 220 -1230 0 1450 | 770"
  expect printed.rollforward(staff, "2026-05", "2026-05")
    == ["class 1: {figures}", "total: {figures}"]
}

fn reclassify_during_a_close(staff: Staff) {
  expect holds.close_around(staff, "2026-06", () => staff.reclassify(1, 2)).status() == 201
  expect close_and_post(staff, 7) == "550.00"
}

test "a mill and a laptop are posted to the general ledger for seven months" {
  with_office(staff => {
    buy_in_classes(staff)
    classify_the_laptop(staff)
    improve_and_transfer_late(staff)
    roll_february_to_march(staff)
    dispose_and_take_back(staff)
    roll_may(staff)
    reclassify_during_a_close(staff)

    roll_february_to_march(staff)
    roll_may(staff)
    expect printed.rollforward(staff, "2026-01", "2026-07").last()
      == "total: 0 2100 120 0 0 2220 | 0 1670 0 0 1670 | 550"
  })
}

// ## Corrected classes, from January to March
// The mill is asset 1, in class 1, and the laptop is asset 2, in class 2.

fn correct_a_mistyped_class(staff: Staff) {
  (cora, machines) = (staff.controller, bodies.machines)
  mistyped = machines.replace("Machines", "Machnes").replace("6100", "6010")
  expect cora.post("/classes", mistyped).int_at("id") == 1
  computers = cora.post("/classes", bodies.computers)
  for _ in 0..2 { staff.correct_class(1, machines) }
  listed = `[{"id":1,` + "{machines[1..]},{computers.body}]"
  expect cora.get("/classes").json_at("items") == listed

  as_computers = machines.replace("Machines", "Computers").replace("1500", "9999")
  taken = cora.put("/classes/1", as_computers)
  expect taken.status() == 409 and taken.text_at("code") == "name_taken"
  expect cora.put("/classes/1", machines.replace(`,"gain":"7100"`, "")).status() == 400
  expect cora.put("/classes/1", machines.replace("Machines", " ")).status() == 400
  expect cora.put("/classes/99", as_computers).status() == 404
  expect staff.keeper.put("/classes/1", mistyped).status() == 403
  expect cora.get("/classes").json_at("items") == listed
  expect cora.post("/classes", mistyped).status() == 201
}

const corrected_journals: List<List<Text>> = [
  [
    "addition, class 1: 1500 1200, 2100 -1200",
    "addition, class 2: 1610 900, 2100 -900",
    "depreciation, class 1: 6100 for 1 100, 1590 -100",
    "depreciation, class 2: 6200 for 1 300, 1690 -300",
  ],
  [
    "depreciation, class 1: 6120 for 1 100, 1590 -100",
    "depreciation, class 2: 6200 for 1 300, 1690 -300",
  ],
  [
    "depreciation, class 2: 6200 for 1 300, 1690 -300",
    "disposal, class 1: 2100 950, 1595 200, 1510 -1200, 7100 50",
  ],
]

fn renumber_between_closes(staff: Staff) {
  kim = staff.keeper
  expect kim.post("/assets", bodies.in_class(bodies.mill(), 1)).status() == 201
  expect kim.post("/assets", bodies.in_class(bodies.laptop, 2)).status() == 201
  staff.correct_class(2, bodies.computers.replace("1600", "1610"))
  expect close_and_post(staff, 1, corrected_journals) == "1700.00"

  schedule = kim.get("/assets/1/schedule").body
  plant = bodies.machines.replace("Machines", "Plant").replace("6100", "6120")
  staff.correct_class(1, plant.replace("6120", "6110"))
  staff.correct_class(1, plant)
  expect kim.get("/assets/1").int_at("class_id") == 1
  expect kim.get("/assets/1/schedule").body == schedule
  expect close_and_post(staff, 2, corrected_journals) == "1300.00"

  staff.correct_class(1, plant.replace("1500", "1510").replace("1590", "1595"))
  expect kim.post("/assets/1/disposal", `{"date":"2026-03-10","proceeds":950}`).status() == 201
  expect close_and_post(staff, 3, corrected_journals) == "0.00"
}

test "classes are corrected between three closes, and each journal keeps its codes" {
  with_office(staff => {
    correct_a_mistyped_class(staff)
    renumber_between_closes(staff)
    expect printed.rollforward(staff, "2026-01", "2026-03") == [
      "class 1: 0 1200 0 1200 0 0 | 0 200 200 0 0 | 0",
      "class 2: 0 900 0 0 0 900 | 0 900 0 0 900 | 0",
      "total: 0 2100 0 1200 0 900 | 0 1100 200 0 900 | 0",
    ]
  })
}

// ## Requests that say more than their routes take, in January and February
// The mill is asset 1, and its purchase is entry 1.

fn try_dry_runs_of_a_close(staff: Staff) {
  (cora, path, dry_run) = (staff.controller, "/months/2026-01/close", `{"dry_run": true}`)
  expect cora.post(path, dry_run).status() == 400
  expect cora.post(path, `{`).status() == 400
  expect cora.post("{path}?dry_run=true", `{}`).status() == 400
  expect staff.keeper.post(path, dry_run).status() == 403
  expect cora.get("/months").int_at("items.size") == 0

  january = cora.post(path, "")
  expect january.status() == 201 and january.json_at("closing") == "1100.00"
}

fn try_to_confirm_for_another_date(staff: Staff) {
  asked = staff.keeper.post("/assets/1/transfers", `{"date":"2026-02-15","department_id":2}`)
  expect asked.status() == 201
  expect staff.lab.post("/transfers/1/confirm", `{"date": "2026-03-01"}`).status() == 400
  expect staff.lab.get("/transfers").text_at("items.0.status") == "pending"
  expect staff.lab.post("/transfers/1/confirm", `{}`).status() == 200
}

fn try_to_qualify_entries(staff: Staff) {
  improvement = `{"date":"2026-02-01","amount":110}`
  expect staff.keeper.post("/assets/1/improvements?dry_run=true", improvement).status() == 400
  expect staff.keeper.post("/entries/1/void", `{"reason": "test"}`).status() == 400

  february = staff.controller.post("/months/2026-02/close", `{}`)
  expect february.json_at("current.improvements") == "0.00"
  expect february.json_at("closing") == "1000.00"
  for at in 0..2 {
    expect february.json_at("departments.{at}")
      == `{"department_id":` + "{at + 1}" + `,"expense":50.00,"catch_up":0.00}`
  }
}

test "a dry run, another date and a reason are refused, and not ignored" {
  with_office(staff => {
    expect staff.keeper.post("/assets", bodies.mill()).status() == 201
    try_dry_runs_of_a_close(staff)
    try_to_confirm_for_another_date(staff)
    try_to_qualify_entries(staff)
  })
}

// ## Three mills, from January to June
// Each has a purchase with the same id as its own.

fn late_in_january() -> Text { bodies.mill_purchase.replace("01-01", "01-21") }

fn buy_under_similar_tags(staff: Staff) {
  kim = staff.keeper
  for body in [bodies.mill("P-1", late_in_january()), bodies.mill("p-1"), bodies.mill("P-1 ")] {
    expect kim.post("/assets", body).status() == 201
  }

  found = kim.get("/assets?tag=P-1")
  expect found.int_at("items.size") == 1 and found.int_at("items.0.id") == 1
  taken = kim.put("/assets/99", `{"tag":"P-1","name":"Mill"}`)
  expect taken.status() == 409 and taken.text_at("code") == "tag_taken"
  expect kim.put("/assets/99", `{"tag":"P-9","name":"Mill"}`).status() == 404
}

fn offer_and_cancel(staff: Staff) {
  kim = staff.keeper
  expect staff.lab.get("/assets/2").status() == 404
  expect kim.post("/assets/2/transfers", `{"date":"2026-02-01","department_id":2}`).status() == 201
  expect kim.post("/transfers/1/cancel", "").status() == 200
  for part in ["", "/entries", "/schedule"] {
    expect [2, 3].map(id => staff.lab.get("/assets/{id}{part}").status()) == [200, 404]
  }
}

fn void_during_an_offer(staff: Staff) {
  kim = staff.keeper
  expect kim.post("/assets/1/transfers", `{"date":"2026-01-21","department_id":2}`).status() == 201
  expect kim.post("/entries/1/void", "").status() == 200
  too_soon = staff.lab.post("/transfers/2/confirm", "")
  expect too_soon.status() == 409 and too_soon.text_at("code") == "purchase_void"
  expect kim.get("/transfers").text_at("items.1.status") == "pending"

  too_much_scrap = late_in_january().replace(`"scrap_value":0`, `"scrap_value":1300`)
  for_lab =
    kim.put("/assets/1/purchase", too_much_scrap.replace(`"department_id":1`, `"department_id":2`))
  expect for_lab.status() == 409 and for_lab.text_at("code") == "needs_transfer"
  for_shop = kim.put("/assets/1/purchase", too_much_scrap)
  expect for_shop.status() == 400 and for_shop.text_at("code") == "scrap_above_cost"

  expect kim.put("/assets/1/purchase", late_in_january()).status() == 200
  expect staff.lab.post("/transfers/2/confirm", "").status() == 200
}

fn shares_in(report: Reply) -> List<Share> {
  json.decode<List<Share>>(report.json_at("departments"))
}

fn move_a_purchase_before_its_transfer(staff: Staff) {
  shop = Share { department_id: 1, expense: 200, catch_up: 0 }
  lab = Share { department_id: 2, expense: 100, catch_up: 0 }
  january = staff.close("2026-01")
  expect january.json_at("closing") == "3300.00" and shares_in(january) == [shop, lab]

  expect staff.keeper.put("/assets/1/purchase", bodies.mill_purchase).status() == 200
  february = staff.close("2026-02")
  expect february.json_at("closing") == "3000.00"
  expect json.decode<Flows>(february.json_at("catch_up")) == flows.zero
  expect shares_in(february)
    == [Share { ..shop, catch_up: 64.52 }, Share { ..lab, catch_up: -64.52 }]
  expect printed.lines(staff, "2026-02", only_late: true) == "1"
}

fn classify_while_void(staff: Staff) {
  expect staff.controller.post("/classes", bodies.machines).status() == 201
  expect staff.keeper.post("/entries/3/void", "").status() == 200
  march = staff.close("2026-03")
  expect march.json_at("closing") == "1800.00"
  expect json.decode<Flows>(march.json_at("catch_up"))
    == Flows { ..flows.zero, purchases: -1200, expense: -200 }

  staff.reclassify(3, 1)
  expect staff.close("2026-04").json_at("closing") == "1600.00"
  expect printed.lines(staff, "2026-04") == "1, 2"
  expect not printed.journal(staff, "2026-04").any(posted => posted.contains("class 1"))

  expect staff.keeper.put("/assets/3/purchase", bodies.mill_purchase).status() == 200
  expect staff.close("2026-05").json_at("closing") == "2100.00"
  expect printed.journal(staff, "2026-05").filter(posted => posted.contains("class 1")) == [
    "addition, class 1: 1500 1200, 2100 -1200",
    "depreciation, class 1: 6100 for 1 500, 1590 -500",
  ]
}

fn share_a_key_with_a_close(staff: Staff) {
  keyed = staff.controller.with_header("idempotency-key", "k")
  june = keyed.post("/months/2026-06/close", "")
  expect june.json_at("closing") == "1800.00"
  expect keyed.post("/classes", bodies.computers).status() == 201
  again = keyed.post("/months/2026-06/close", `{}`)
  expect (again.status(), again.body) == (201, june.body)
}

test "three mills are voided, put back and corrected over six closes" {
  with_office(staff => {
    buy_under_similar_tags(staff)
    offer_and_cancel(staff)
    void_during_an_offer(staff)
    move_a_purchase_before_its_transfer(staff)
    classify_while_void(staff)
    share_a_key_with_a_close(staff)
  })
}
