// The journal and the roll-forward together, over many closes.
import server/scenarios
import ./testing/bodies
import ./testing/holds
import ./testing/office { Staff, with_office }
import ./testing/printed

with scenarios

// ## Changes of class and disposals, from January to July
// The mill is asset 1, and the laptop is asset 2. Machines is class 1, and Computers is class 2.

const journals: List<List<Text>> = [
  [
    "addition, no class: cost 900, clearing -900",
    "addition, class 1: 1500 1200, 2100 -1200",
    "depreciation, no class: expense for 1 300, accumulated -300",
    "depreciation, class 1: 6100 for 1 100, 1590 -100",
  ],
  [
    "reclassification, no class: cost -900, accumulated 300",
    "reclassification, class 2: 1600 900, 1690 -300",
    "depreciation, class 1: 6100 for 1 100, 1590 -100",
    "depreciation, class 2: 6200 for 1 300, 1690 -300",
  ],
  [
    "addition, class 1: 1500 120, 2100 -120",
    "depreciation, class 1: 6100 for 1 -90, 6100 for 2 220, 1590 -130",
    "depreciation, class 2: 6200 for 1 300, 1690 -300",
  ],
  [
    "disposal, class 1: 2100 1000, 1590 330, 1500 -1320, 7100 -10",
    "disposal, class 2: 1690 900, 1600 -900",
  ],
  [
    "depreciation, class 1: 6100 for 2 220, 1590 -220",
    "disposal, class 1: 2100 -1000, 1590 -1230, 1500 2220, 7100 10",
  ],
  ["depreciation, class 1: 6100 for 2 110, 1590 -110"],
  [
    "reclassification, class 1: 1500 -1320, 1590 660",
    "reclassification, class 2: 1600 1320, 1690 -660",
    "depreciation, class 2: 6200 for 2 110, 1690 -110",
  ],
]

// Closes a month of 2026, and returns its closing value. Every journal so far has to be right.
fn close_and_post(staff: Staff, month: Int, expected: [List<Text>] = journals) -> Text {
  closing = staff.close("2026-0{month}").json_at("closing")
  for at in 0..month {
    expect printed.journal(staff, "2026-0{at + 1}") == expected[at]
  }

  closing
}

fn buy_in_classes(staff: Staff) {
  (kim, cora) = (staff.keeper, staff.controller)
  staff.add_classes()
  expect cora.post("/classes", bodies.machines).text_at("code") == "name_taken"
  vans = bodies.machines.replace("Machines", "Vans")
  expect cora.post("/classes", vans.replace(`"cost":"1500",`, "")).status() == 400
  expect kim.post("/classes", vans).status() == 403

  expect kim.post("/assets", bodies.in_class(bodies.mill(), 1)).status() == 201
  expect kim.post("/assets", bodies.laptop).status() == 201
  expect kim.post("/assets", bodies.in_class(bodies.mill("M-2"), 99)).status() == 400
  expect close_and_post(staff, 1) == "1700.00"
}

fn classify_the_laptop(staff: Staff) {
  kim = staff.keeper
  staff.reclassify(2, 1)
  staff.reclassify(2, 2)
  expect kim.put("/assets/2", `{"tag":"L-1","name":"Notebook"}`).status() == 200
  expect close_and_post(staff, 2) == "1300.00"

  computers = kim.get("/months/2026-02/lines?class_id=2")
  expect computers.int_at("items.size") == 1 and computers.int_at("items.0.asset_id") == 2
  expect kim.get("/months/2026-01/lines?class_id=2").int_at("items.size") == 0
}

fn improve_and_transfer_late(staff: Staff) {
  kim = staff.keeper
  expect kim.post("/assets/1/improvements", `{"date":"2026-01-20","amount":120}`).status() == 201
  expect kim.post("/assets/1/transfers", `{"date":"2026-02-01","department_id":2}`).status() == 201
  expect staff.lab.post("/transfers/1/confirm", "").status() == 200
  expect close_and_post(staff, 3) == "990.00"

  expect kim.get("/rollforward?from=2026-03&to=2026-02").status() == 400
  expect kim.get("/rollforward?from=2026-03&to=2026-04").status() == 404
  expect staff.shop.get("/rollforward?from=2026-02&to=2026-03").status() == 403
}

fn roll_february_to_march(staff: Staff) {
  expect printed.rollforward(staff, "2026-02", "2026-03") == [
    "no class: 900 0 0 0 -900 0 | 300 0 0 -300 0 | 0",
    "class 1: 1200 0 120 0 0 1320 | 100 230 0 0 330 | 990",
    "class 2: 0 0 0 0 900 900 | 0 600 0 300 900 | 0",
    "total: 2100 0 120 0 0 2220 | 400 830 0 0 1230 | 990",
  ]
}

fn dispose_and_take_back(staff: Staff) {
  kim = staff.keeper
  sale = kim.post("/assets/1/disposal", `{"date":"2026-04-10","proceeds":1000}`)
  scrapping = kim.post("/assets/2/disposal", `{"date":"2026-04-20"}`)
  expect close_and_post(staff, 4) == "0.00"

  staff.reclassify(2, 1)
  for id in [sale.int_at("id"), scrapping.int_at("id")] {
    expect kim.post("/entries/{id}/void", "").status() == 200
  }

  expect close_and_post(staff, 5) == "770.00"
  expect printed.lines(staff, "2026-05", only_late: true) == "1, 2"
}

fn roll_may(staff: Staff) {
  figures = "0 0 0 -2220 0 2220 | 0 220 -1230 0 1450 | 770"
  expect printed.rollforward(staff, "2026-05", "2026-05")
    == ["class 1: {figures}", "total: {figures}"]
}

fn reclassify_during_a_close(staff: Staff) {
  expect holds.close_around(staff, "2026-06", () => staff.reclassify(1, 2)).status() == 201
  expect close_and_post(staff, 7) == "550.00"
}

test "a mill and a laptop are posted to the general ledger for seven months" {
  with_office(staff => {
    buy_in_classes(staff)
    classify_the_laptop(staff)
    improve_and_transfer_late(staff)
    roll_february_to_march(staff)
    dispose_and_take_back(staff)
    roll_may(staff)
    reclassify_during_a_close(staff)

    roll_february_to_march(staff)
    roll_may(staff)
    expect printed.rollforward(staff, "2026-01", "2026-07").last()
      == "total: 0 2100 120 0 0 2220 | 0 1670 0 0 1670 | 550"
  })
}

// ## Corrected classes, from January to March
// The mill is asset 1, in class 1, and the laptop is asset 2, in class 2.

fn correct_a_mistyped_class(staff: Staff) {
  (cora, machines) = (staff.controller, bodies.machines)
  mistyped = machines.replace("Machines", "Machnes").replace("6100", "6010")
  expect cora.post("/classes", mistyped).int_at("id") == 1
  computers = cora.post("/classes", bodies.computers)
  for _ in 0..2 { staff.correct_class(1, machines) }
  listed = `[{"id":1,` + "{machines[1..]},{computers.body}]"
  expect cora.get("/classes").json_at("items") == listed

  as_computers = machines.replace("Machines", "Computers").replace("1500", "9999")
  taken = cora.put("/classes/1", as_computers)
  expect taken.status() == 409 and taken.text_at("code") == "name_taken"
  expect cora.put("/classes/1", machines.replace(`,"gain":"7100"`, "")).status() == 400
  expect cora.put("/classes/1", machines.replace("Machines", " ")).status() == 400
  expect cora.put("/classes/99", as_computers).status() == 404
  expect staff.keeper.put("/classes/1", mistyped).status() == 403
  expect cora.get("/classes").json_at("items") == listed
  expect cora.post("/classes", mistyped).status() == 201
}

const corrected_journals: List<List<Text>> = [
  [
    "addition, class 1: 1500 1200, 2100 -1200",
    "addition, class 2: 1610 900, 2100 -900",
    "depreciation, class 1: 6100 for 1 100, 1590 -100",
    "depreciation, class 2: 6200 for 1 300, 1690 -300",
  ],
  [
    "depreciation, class 1: 6120 for 1 100, 1590 -100",
    "depreciation, class 2: 6200 for 1 300, 1690 -300",
  ],
  [
    "depreciation, class 2: 6200 for 1 300, 1690 -300",
    "disposal, class 1: 2100 950, 1595 200, 1510 -1200, 7100 50",
  ],
]

fn renumber_between_closes(staff: Staff) {
  kim = staff.keeper
  expect kim.post("/assets", bodies.in_class(bodies.mill(), 1)).status() == 201
  expect kim.post("/assets", bodies.in_class(bodies.laptop, 2)).status() == 201
  staff.correct_class(2, bodies.computers.replace("1600", "1610"))
  expect close_and_post(staff, 1, corrected_journals) == "1700.00"

  schedule = kim.get("/assets/1/schedule").body
  plant = bodies.machines.replace("Machines", "Plant").replace("6100", "6120")
  staff.correct_class(1, plant.replace("6120", "6110"))
  staff.correct_class(1, plant)
  expect kim.get("/assets/1").int_at("class_id") == 1
  expect kim.get("/assets/1/schedule").body == schedule
  expect close_and_post(staff, 2, corrected_journals) == "1300.00"

  staff.correct_class(1, plant.replace("1500", "1510").replace("1590", "1595"))
  expect kim.post("/assets/1/disposal", `{"date":"2026-03-10","proceeds":950}`).status() == 201
  expect close_and_post(staff, 3, corrected_journals) == "0.00"
}

test "classes are corrected between three closes, and each journal keeps its codes" {
  with_office(staff => {
    correct_a_mistyped_class(staff)
    renumber_between_closes(staff)
    expect printed.rollforward(staff, "2026-01", "2026-03") == [
      "class 1: 0 1200 0 1200 0 0 | 0 200 200 0 0 | 0",
      "class 2: 0 900 0 0 0 900 | 0 900 0 0 900 | 0",
      "total: 0 2100 0 1200 0 900 | 0 1100 200 0 900 | 0",
    ]
  })
}
