import server/scenarios
import ./testing/bodies { press }
import ./testing/holds
import ./testing/office { with_office, with_press }

with scenarios

test "a bookkeeper enters a purchase under a tag of its own" {
  with_office(staff => {
    expect staff.keeper.post("/assets", press()).body == `{"id":1,"tag":"P-1","name":"Press"}`
    expect staff.keeper.post("/assets", press()).text_at("code") == "tag_taken"
    expect staff.keeper.post("/assets", press("P-2")).status() == 201
    expect staff.controller.get("/assets").int_at("items.size") == 2
    expect staff.controller.get("/assets?tag=P-2").int_at("items.size") == 1

    expect staff.keeper.put("/assets/1", `{"tag":"P-2","name":"Saw"}`).status() == 409
    expect staff.keeper.put("/assets/1", `{"tag":"P-1","name":"Saw"}`).status() == 200
    expect staff.keeper.get("/assets/1").text_at("name") == "Saw"
  })
}

test "a change of tag that loses its race with a purchase is told that the tag is taken" {
  office.with_press(staff => {
    (bought, relabeled) = holds.send_during(
      staff.keeper.new_request("POST", "/assets", press("P-2")),
      :writing,
      staff.keeper.new_request("PUT", "/assets/1", `{"tag":"P-2","name":"Saw"}`),
    )

    expect bought.status() == 201
    expect relabeled.status() == 409 and relabeled.text_at("code") == "tag_taken"
    expect staff.keeper.get("/assets/1").body == `{"id":1,"tag":"P-1","name":"Press"}`
  })
}

test "a purchase that's out of range leaves nothing behind" {
  with_office(staff => {
    for (good, bad) in [
      (`"cost":1300`, `"cost":0`),
      (`"cost":1300`, `"cost":1300.001`),
      (`"cost":1300`, `"cost":10000000000`),
      (`"scrap_value":100`, `"scrap_value":-1`),
      (`"scrap_value":100`, `"scrap_value":1300.01`),
      (`"life_months":12`, `"life_months":0`),
      (`"life_months":12`, `"life_months":1201`),
      (`"department_id":1`, `"department_id":9`),
      ("2026-01-01", "2026-02-30"),
      ("2026-01-01", "1899-12-31"),
      ("Press", `a\u0000`),
    ] {
      expect staff.keeper.post("/assets", press().replace(good, bad)).status() == 400
    }

    expect staff.keeper.get("/assets").int_at("items.size") == 0
  })
}

test "a manager doesn't see another department's assets" {
  with_office(staff => {
    expect staff.keeper.post("/assets", press()).status() == 201
    expect staff.shop.get("/assets/1").status() == 200
    expect staff.lab.get("/assets/1").status() == 404
    expect staff.lab.get("/assets").int_at("items.size") == 0
  })
}

test "an asset gets a class when it's bought or later, and nothing else changes that" {
  with_office(staff => {
    kim = staff.keeper
    staff.add_classes()
    expect kim.post("/assets", bodies.in_class(press(), 1)).body
      == `{"id":1,"tag":"P-1","name":"Press","class_id":1}`
    expect kim.put("/assets/1/class", `{"class_id":2}`).body
      == `{"id":1,"tag":"P-1","name":"Press","class_id":2}`

    expect kim.put("/assets/1", `{"tag":"P-2","name":"Saw","class_id":1}`).status() == 400
    expect kim.put("/assets/1", `{"tag":"P-2","name":"Saw"}`).int_at("class_id") == 2
    expect kim.post("/entries/1/void", "").status() == 200
    expect kim.put("/assets/1/purchase", bodies.press_purchase).status() == 200
    expect staff.shop.get("/assets/1").int_at("class_id") == 2
    expect staff.shop.get("/assets").int_at("items.0.class_id") == 2
  })
}

test "a class that's unknown or missing is refused, and changes nothing" {
  with_office(staff => {
    kim = staff.keeper
    staff.add_classes()
    expect kim.post("/assets", bodies.in_class(press(), 99)).status() == 400
    expect kim.put("/assets/1/class", `{"class_id":1}`).status() == 404

    expect kim.post("/assets", bodies.in_class(press(), 1)).status() == 201
    for body in [`{"class_id":99}`, `{"class_id":0}`, `{"class_id":null}`, `{}`] {
      expect kim.put("/assets/1/class", body).status() == 400
    }

    expect kim.get("/assets/1").int_at("class_id") == 1
  })
}

test "a schedule keeps its closed months, and shows a correction in the first open one" {
  with_press(staff => {
    planned = staff.shop.get("/assets/1/schedule")
    expect planned.int_at("closed.size") == 0 and planned.int_at("open.size") == 12

    staff.close_all(["2026-01", "2026-02"])
    dearer = bodies.press_purchase.replace("1300", "2500")
    expect staff.keeper.put("/assets/1/purchase", dearer).status() == 200

    now = staff.shop.get("/assets/1/schedule")
    expect now.json_at("closed") == "[{planned.json_at("open.0")},{planned.json_at("open.1")}]"
    expect now.text_at("open.0.month") == "2026-03" and now.json_at("open.0.opening") == "1100.00"
    expect now.json_at("open.0.catch_up.purchases") == "1200.00"
    expect now.json_at("open.0.departments")
      == `[{"department_id":1,"expense":200.00,"catch_up":200.00}]`
    expect now.json_at("open.9.closing") == "100.00"
    expect staff.lab.get("/assets/1/schedule").status() == 404
  })
}
