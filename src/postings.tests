import server/scenarios
import ./testing/bodies
import ./testing/office { with_press }
import ./testing/printed

with scenarios

test "a posting leaves out the class, account or department that it doesn't have" {
  with_press(staff => {
    staff.add_classes()
    expect staff.keeper.post("/assets", bodies.in_class(bodies.press("P-2"), 2)).status() == 201
    expect staff.keeper.get("/months/2026-01/journal").status() == 404
    staff.close_all(["2026-01"])

    journal = staff.controller.get("/months/2026-01/journal")
    expect journal.json_at("postings.0") == `{"event":"addition","kind":"cost","amount":1300.00}`
    expect journal.json_at("postings.6")
      == `{"event":"depreciation","class_id":2,"kind":"expense","account":"6200",`
        + `"department_id":1,"amount":100.00}`
  })
}

test "postings go by event, class and department, and aren't merged if they share a code" {
  with_press(staff => {
    kim = staff.keeper
    shared = bodies.machines.replace("1590", "1500").replace("7100", "2100")
    expect staff.controller.post("/classes", shared).status() == 201
    expect kim.post("/assets", bodies.in_class(bodies.press("P-2"), 1)).status() == 201
    staff.close_all(["2026-01"])

    staff.reclassify(1, 1)
    _ = kim.post("/assets", bodies.press("P-3"))
    _ = kim.post("/assets/1/disposal", `{"date":"2026-02-10","proceeds":1000}`)
    _ = kim.post("/assets/2/transfers", `{"date":"2026-02-08","department_id":2}`)
    _ = staff.lab.post("/transfers/1/confirm", "")
    staff.close_all(["2026-02"])
    expect printed.journal(staff, "2026-02") == [
      "reclassification, no class: cost -1300, accumulated 100",
      "reclassification, class 1: 1500 1300, 1500 -100",
      "addition, no class: cost 1300, clearing -1300",
      "depreciation, no class: expense for 1 200, accumulated -200",
      "depreciation, class 1: 6100 for 1 25, 6100 for 2 75, 1500 -100",
      "disposal, class 1: 2100 1000, 1500 100, 1500 -1300, 2100 200",
    ]
  })
}

test "corrected proceeds and a late transfer are posted, though they change no balance" {
  with_press(staff => {
    kim = staff.keeper
    _ = kim.post("/assets/1/disposal", `{"date":"2026-02-05","proceeds":50}`)
    staff.close_all(["2026-02"])
    _ = kim.post("/entries/2/void", "")
    _ = kim.post("/assets/1/disposal", `{"date":"2026-02-05","proceeds":80}`)
    _ = kim.post("/assets/1/transfers", `{"date":"2026-01-01","department_id":2}`)
    _ = staff.lab.post("/transfers/1/confirm", "")
    staff.close_all(["2026-03", "2026-04"])

    expect printed.journal(staff, "2026-03") == [
      "depreciation, no class: expense for 1 -100, expense for 2 100",
      "disposal, no class: clearing 30, gain -30",
    ]
    expect printed.rollforward(staff, "2026-03", "2026-04")
      == ["total: 0 0 0 0 0 0 | 0 0 0 0 0 | 0"]
    expect kim.get("/months/2026-04/journal").body == `{"postings":[]}`
  })
}

test "corrected codes are posted to from the next close, and a closed month keeps its own" {
  with_press(staff => {
    staff.add_classes()
    staff.reclassify(1, 1)
    staff.close_all(["2026-01"])
    paths = [
      "/months/2026-01", "/months/2026-01/lines", "/months/2026-01/journal", "/assets/1",
      "/assets/1/schedule", "/rollforward?from=2026-01&to=2026-01",
    ]
    before = paths.map(path => staff.keeper.get(path).body)
    staff.correct_class(1, bodies.plant)
    expect paths.map(path => staff.keeper.get(path).body) == before

    // What January missed is posted to February's codes.
    _ = staff.keeper.post("/assets/1/improvements", `{"date":"2026-01-10","amount":120}`)
    _ = staff.keeper.post("/assets/1/disposal", `{"date":"2026-02-10","proceeds":1000}`)
    staff.close_all(["2026-02"])
    staff.correct_class(1, bodies.machines)
    expect staff.keeper.get("/months/2026-01/journal").body == before[2]
    expect printed.journal(staff, "2026-02") == [
      "addition, class 1: 1510 120, 2110 -120",
      "depreciation, class 1: 6110 for 1 10, 1595 -10",
      "disposal, class 1: 2110 1000, 1595 110, 1510 -1420, 7110 310",
    ]
  })
}
