import tasks
import server/scenarios
import ./testing/bodies { press_purchase, press_purchase_for }
import ./testing/office { with_press }

with scenarios

test "entries are listed with their authors, even once they're voided" {
  with_press(staff => {
    kim = staff.keeper
    expect kim.post("/assets/1/improvements", `{"date":"2026-02-01","amount":5.5}`).status() == 201
    expect kim.post("/assets/1/revisions", `{"date":"2026-03-01","life_months":9}`).status() == 201
    expect kim.post("/assets/1/disposal", `{"date":"2026-04-01"}`).status() == 201
    expect kim.post("/entries/2/void", "").status() == 200
    expect kim.post("/entries/2/void", "").text_at("code") == "already_void"

    listed = staff.shop.get("/assets/1/entries")
    expect [0, 1, 2, 3].map(at => listed.text_at("items.{at}.kind")).join(" ")
      == "purchase improvement revision disposal"
    expect listed.json_at("items.1.amount") == "5.50"
    expect listed.int_at("items.1.entered_by") == 2 and listed.int_at("items.1.voided_by") == 2
    expect staff.lab.get("/assets/1/entries").status() == 404
  })
}

test "an entry that doesn't fit the others is refused, and isn't kept" {
  with_press(staff => {
    kim = staff.keeper
    expect kim.post("/assets/1/disposal", `{"date":"2026-04-01"}`).status() == 201
    for (path, body, code) in [
      ("improvements", `{"date":"2025-12-31","amount":5}`, "before_purchase"),
      ("improvements", `{"date":"2026-02-01","amount":9999999999}`, "cost_too_large"),
      ("revisions", `{"date":"2026-04-02","life_months":9}`, "after_disposal"),
      ("disposal", `{"date":"2026-03-01"}`, "already_disposed"),
    ] {
      expect kim.post("/assets/1/{path}", body).text_at("code") == code
    }

    too_late = press_purchase.replace("2026-01", "2026-05")
    expect kim.put("/assets/1/purchase", too_late).text_at("code") == "before_purchase"
    expect kim.post("/assets/2/disposal", `{"date":"2026-04-01"}`).status() == 404

    listed = kim.get("/assets/1/entries")
    expect listed.int_at("items.size") == 2 and not listed.contains("voided")
  })
}

test "an asset whose purchase is voided takes no entries until it has another" {
  with_press(staff => {
    kim = staff.keeper
    sale = `{"date":"2026-04-01"}`
    expect kim.post("/entries/1/void", "").status() == 200
    expect kim.post("/assets/1/disposal", sale).text_at("code") == "purchase_void"
    expect kim.put("/assets/1/purchase", press_purchase).status() == 200
    expect kim.post("/assets/1/disposal", sale).status() == 201
  })
}

test "a correction can't charge a department that rejected the asset" {
  with_press(staff => {
    kim = staff.keeper
    staff.close_all(["2026-01", "2026-02", "2026-03"])
    _ = kim.post("/assets/1/transfers", `{"date":"2026-01-01","department_id":2}`)
    expect staff.lab.post("/transfers/1/reject", "").status() == 200

    listed = kim.get("/assets/1/entries")
    refused = kim.put("/assets/1/purchase", press_purchase_for(2))
    expect refused.status() == 409 and refused.text_at("code") == "needs_transfer"
    expect kim.put("/assets/1/purchase", press_purchase_for(9)).status() == 400
    expect kim.put("/assets/9/purchase", press_purchase_for(2)).status() == 404
    expect kim.get("/assets/1/entries").body == listed.body

    expect kim.post("/entries/1/void", "").status() == 200
    expect kim.put("/assets/1/purchase", press_purchase_for(2)).text_at("code") == "needs_transfer"
    expect kim.put("/assets/1/purchase", press_purchase_for(1)).status() == 200
    expect staff.close("2026-04").json_at("departments")
      == `[{"department_id":1,"expense":100.00,"catch_up":0.00}]`
  })
}

test "of two entries at once that contradict each other, one is refused" {
  with_press(staff => {
    (sold, improved) = simulate(
      only: [],
      () => tasks.all(
        () => staff.keeper.post("/assets/1/disposal", `{"date":"2026-04-01"}`),
        () => staff.keeper.post("/assets/1/improvements", `{"date":"2026-05-01","amount":5}`),
      ),
    )
    expect [sold.status(), improved.status()].sorted() == [201, 409]
  })
}
