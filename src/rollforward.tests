import server/scenarios
import ./testing/office { with_press, with_worn_laptop }
import ./testing/printed

with scenarios

test "a roll-forward has a row for each class and a total, with no class_id where there's none" {
  with_press(staff => {
    staff.close_all(["2026-01", "2026-02", "2026-03"])
    row = `{"cost":{"opening":1300.00,"purchases":0.00,"improvements":0.00,"disposals":0.00,`
      + `"reclassified":0.00,"closing":1300.00},"accumulated":{"opening":100.00,"expense":100.00,`
      + `"disposals":0.00,"reclassified":0.00,"closing":200.00},"net_value":1100.00}`
    expect staff.keeper.get("/rollforward?from=2026-02&to=2026-02").body
      == "\{\"classes\":[{row}],\"total\":{row}}"
  })
}

test "a period has to be well formed, and then to be closed at both ends" {
  with_press(staff => {
    staff.close_all(["2026-02", "2026-03"])
    for (query, status) in [
      ("", 400),
      ("from=2026-02", 400),
      ("to=2030-01", 400),
      ("from=&to=2026-03", 400),
      ("from=2026-2&to=2026-03", 400),
      ("from=2020-01&to=2026-13", 400),
      ("from=2026-02-01&to=2026-03", 400),
      ("from=2026-03&to=2026-02", 400),
      ("from=2030-02&to=2030-01", 400),
      ("from=2026-01&to=2026-03", 404),
      ("from=2026-02&to=2026-04", 404),
      ("from=0001-01&to=9999-12", 404),
      ("from=2026-02&to=2026-03", 200),
    ] {
      expect (query, staff.controller.get("/rollforward?{query}").status()) == (query, status)
    }
  })
}

test "a class is listed while it has balances, but not if an asset only passed through it" {
  with_worn_laptop(staff => {
    staff.add_classes()
    staff.reclassify(1, 2)
    staff.close_all(["2026-04"])
    staff.reclassify(1, 1)
    staff.close_all(["2026-05", "2026-06"])
    expect printed.rollforward(staff, "2026-04", "2026-05") == [
      "no class: 900 0 0 0 -900 0 | 900 0 0 -900 0 | 0",
      "class 1: 0 0 0 0 900 900 | 0 0 0 900 900 | 0",
      "total: 900 0 0 0 0 900 | 900 0 0 0 900 | 0",
    ]
    expect printed.rollforward(staff, "2026-06", "2026-06") == [
      "class 1: 900 0 0 0 0 900 | 900 0 0 0 900 | 0",
      "total: 900 0 0 0 0 900 | 900 0 0 0 900 | 0",
    ]
  })
}
