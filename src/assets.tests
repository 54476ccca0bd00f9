import server/scenarios
import ./office { press, with_office }

with scenarios

test "a bookkeeper enters a purchase under a tag of its own" {
  with_office(staff => {
    expect staff.keeper.post("/assets", press()).body == `{"id":1,"tag":"P-1","name":"Press"}`
    expect staff.keeper.post("/assets", press()).text_at("code") == "tag_taken"
    expect staff.keeper.post("/assets", press("P-2")).status() == 201
    expect staff.controller.get("/assets").int_at("items.size") == 2
    expect staff.controller.get("/assets?tag=P-2").int_at("items.size") == 1

    expect staff.keeper.put("/assets/1", `{"tag":"P-2","name":"Saw"}`).status() == 409
    expect staff.keeper.put("/assets/1", `{"tag":"P-1","name":"Saw"}`).status() == 200
    expect staff.keeper.get("/assets/1").text_at("name") == "Saw"
  })
}

test "the database refuses a second asset with the same tag" {
  with_office(_ => {
    expect office.refusal_of("insert into asset (tag, name) values ('P-1', 'a'), ('P-1', 'b')")
      .contains("asset_by_tag")
  })
}

test "a purchase that's out of range leaves nothing behind" {
  with_office(staff => {
    for (good, bad) in [
      (`"cost":1300`, `"cost":0`),
      (`"cost":1300`, `"cost":1300.001`),
      (`"cost":1300`, `"cost":10000000000`),
      (`"scrap_value":100`, `"scrap_value":-1`),
      (`"scrap_value":100`, `"scrap_value":1300.01`),
      (`"life_months":12`, `"life_months":0`),
      (`"life_months":12`, `"life_months":1201`),
      (`"department_id":1`, `"department_id":9`),
      ("2026-01-01", "2026-02-30"),
      ("2026-01-01", "1899-12-31"),
      ("Press", `a\u0000`),
    ] {
      expect staff.keeper.post("/assets", press().replace(good, bad)).status() == 400
    }

    expect staff.keeper.get("/assets").int_at("items.size") == 0
  })
}

test "a manager doesn't see another department's assets" {
  with_office(staff => {
    expect staff.keeper.post("/assets", press()).status() == 201
    expect staff.shop.get("/assets/1").status() == 200
    expect staff.lab.get("/assets/1").status() == 404
    expect staff.lab.get("/assets").int_at("items.size") == 0
  })
}
