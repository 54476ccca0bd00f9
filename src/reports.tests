import server/scenarios { Reply }
import ./testing/bodies { press }
import ./testing/office { with_press, with_worn_laptop }
import ./testing/printed

with scenarios

fn figures(reply: Reply, paths: Str) -> Text {
  paths.words().map(path => reply.json_at(path)).join(" ")
}

fn flows_at(reply: Reply, at: Str) -> Text {
  figures(reply, "{at}.purchases {at}.improvements {at}.expense {at}.disposals {at}.proceeds")
}

test "late entries leave the closed reports alone, and show once as catch-up" {
  with_press(staff => {
    kim = staff.keeper
    _ = kim.post("/assets", press("P-2"))
    staff.close_all(["2026-01"])
    february = staff.close("2026-02")
    lines = kim.get("/months/2026-02/lines")
    expect figures(february, "opening current.expense closing") == "2400.00 200.00 2200.00"

    _ = kim.post("/assets/1/improvements", `{"date":"2026-02-10","amount":110}`)
    _ = kim.post("/assets/2/disposal", `{"date":"2026-03-05","proceeds":1000}`)
    _ = kim.post("/assets", press("P-3"))
    march = staff.close("2026-03")
    expect flows_at(march, "current") == "0.00 0.00 210.00 1100.00 1000.00"
    expect flows_at(march, "catch_up") == "1300.00 110.00 210.00 0.00 0.00"
    expect figures(march, "opening closing gain_on_disposals") == "2200.00 2090.00 -100.00"

    late = kim.get("/months/2026-03/lines?only_late=true&limit=1")
    rest = kim.get("/months/2026-03/lines?only_late=true&after={late.text_at("next")}")
    expect figures(late, "items.0.asset_id items.0.catch_up.expense") == "1 10.00"
    expect figures(rest, "items.0.asset_id items.0.catch_up.expense") == "3 200.00"

    april = staff.close("2026-04")
    expect flows_at(april, "catch_up") == "0.00 0.00 0.00 0.00 0.00"
    expect figures(april, "opening closing") == "2090.00 1880.00"
    expect kim.get("/months/2026-04/lines").int_at("items.size") == 2

    expect kim.get("/months/2026-02").body == february.body
    expect kim.get("/months/2026-02/lines").body == lines.body
    expect kim.get("/months").text_at("items.0.month") == "2026-04"
  })
}

test "a transfer moves no expense until it's confirmed, and then catches up" {
  with_press(staff => {
    staff.close_all(["2026-03"])
    _ = staff.keeper.post("/assets/1/transfers", `{"date":"2026-04-11","department_id":2}`)
    expect staff.close("2026-04").json_at("departments")
      == `[{"department_id":1,"expense":100.00,"catch_up":0.00}]`

    expect staff.lab.post("/transfers/1/confirm", "").status() == 200
    may = staff.close("2026-05")
    expect may.json_at("departments.0") == `{"department_id":1,"expense":0.00,"catch_up":-66.67}`
    expect may.json_at("departments.1") == `{"department_id":2,"expense":100.00,"catch_up":66.67}`
    expect staff.keeper.get("/months/2026-05/lines?only_late=true").int_at("items.size") == 1
  })
}

test "an asset that left the books comes back if its disposal is voided" {
  with_press(staff => {
    _ = staff.keeper.post("/assets/1/disposal", `{"date":"2026-02-05","proceeds":50}`)
    staff.close_all(["2026-01", "2026-02", "2026-03"])
    expect staff.keeper.post("/entries/2/void", "").status() == 200
    april = staff.close("2026-04")
    expect flows_at(april, "catch_up") == "0.00 0.00 200.00 -1200.00 -50.00"
    expect figures(april, "opening closing gain_on_disposals") == "0.00 900.00 1150.00"
  })
}

test "a late disposal and its corrected proceeds are each caught up once" {
  with_press(staff => {
    staff.close_all(["2026-01", "2026-02"])
    _ = staff.keeper.post("/assets/1/disposal", `{"date":"2026-02-05","proceeds":50}`)
    expect flows_at(staff.close("2026-03"), "catch_up") == "0.00 0.00 -100.00 1200.00 50.00"
    expect flows_at(staff.close("2026-04"), "catch_up") == "0.00 0.00 0.00 0.00 0.00"

    _ = staff.keeper.post("/entries/2/void", "")
    _ = staff.keeper.post("/assets/1/disposal", `{"date":"2026-02-05","proceeds":80}`)
    may = staff.close("2026-05")
    expect flows_at(may, "catch_up") == "0.00 0.00 0.00 0.00 30.00"
    expect figures(may, "opening closing gain_on_disposals") == "0.00 0.00 30.00"
    expect staff.keeper.get("/months/2026-05/lines?only_late=true").int_at("items.size") == 1

    staff.close_all(["2026-06"])
    expect staff.keeper.get("/months/2026-06/lines").int_at("items.size") == 0
  })
}

test "the first close catches up on earlier months, and a voided purchase is taken back" {
  with_press(staff => {
    expect flows_at(staff.close("2026-06"), "catch_up") == "1300.00 0.00 500.00 0.00 0.00"
    expect staff.keeper.post("/entries/1/void", "").status() == 200
    expect flows_at(staff.close("2026-07"), "catch_up") == "-1300.00 0.00 -600.00 0.00 0.00"
    expect staff.keeper.get("/assets/1/schedule").int_at("open.size") == 0
  })
}

test "an empty month has a report of zeros, and an open month has none" {
  with_press(staff => {
    _ = staff.keeper.post("/assets/1/disposal", `{"date":"2026-01-02"}`)
    staff.close_all(["2026-01"])
    expect figures(staff.close("2026-02"), "opening closing departments") == "0.00 0.00 []"
    expect staff.controller.get("/months/2026-03").status() == 404
    expect staff.controller.get("/months/2026-03/lines").status() == 404
  })
}

test "an asset that's worn down to zero keeps its lines" {
  with_worn_laptop(staff => {
    staff.close_all(["2026-04"])
    april = staff.keeper.get("/months/2026-04/lines")
    expect april.int_at("items.size") == 1 and april.json_at("items.0.departments") == "[]"
    expect figures(april, "items.0.opening items.0.closing") == "0.00 0.00"
    expect figures(april, "items.0.cost_to_date items.0.expense_to_date") == "900.00 900.00"
    expect staff.keeper.get("/months/2026-04/lines?only_late=true").int_at("items.size") == 0

    schedule = staff.shop.get("/assets/1/schedule")
    expect schedule.int_at("closed.size") == 4 and schedule.int_at("open.size") == 1
    expect schedule.text_at("open.0.month") == "2026-05"
  })
}

test "scrapping a worn-out asset for nothing shows once, and is late if its month was closed" {
  with_worn_laptop(staff => {
    kim = staff.keeper
    (date, late) = each(("2026-04-30", 1), ("2026-05-01", 0))
    staff.close_all(["2026-04"])
    expect kim.post("/assets/1/disposal", "\{\"date\":\"{date}\"}").status() == 201
    staff.close_all(["2026-05", "2026-06"])

    expect kim.get("/months/2026-05/lines").text_at("items.0.disposed_on") == date
    expect kim.get("/months/2026-05/lines?only_late=true").int_at("items.size") == late
    expect kim.get("/months/2026-06/lines").int_at("items.size") == 0
    expect not kim.get("/months/2026-04/lines").contains("disposed_on")
  })
}

test "a line that takes back or changes a shown disposal is late, even if no money moves" {
  with_worn_laptop(staff => {
    kim = staff.keeper
    expect kim.post("/assets/1/disposal", `{"date":"2026-04-20"}`).int_at("id") == 2
    staff.close_all(["2026-04", "2026-05"])
    expect kim.post("/entries/2/void", "").status() == 200
    is_redated = each(false, true)
    if is_redated {
      expect kim.post("/assets/1/disposal", `{"date":"2026-06-05"}`).status() == 201
    }

    staff.close_all(["2026-06", "2026-07"])

    expect ["04", "05", "06", "07"].map(
      month => printed.lines(staff, "2026-{month}", only_late: true)
    ) == ["", "", if is_redated { "1 on 2026-06-05" } else { "1" }, ""]
  })
}

test "a month's lines keep the classes that they were closed with, and can be filtered by one" {
  with_press(staff => {
    kim = staff.keeper
    staff.add_classes()
    for tag in ["P-2", "P-3"] { _ = kim.post("/assets", bodies.in_class(press(tag), 1)) }
    staff.close_all(["2026-01"])
    january = kim.get("/months/2026-01/lines")
    expect not january.json_at("items.0").contains("class_id")
    expect figures(january, "items.1.class_id items.2.class_id") == "1 1"

    staff.reclassify(1, 1)
    staff.reclassify(2, 2)
    _ = kim.post("/assets/2/improvements", `{"date":"2026-01-10","amount":120}`)
    staff.close_all(["2026-02"])
    expect kim.get("/months/2026-01/lines").body == january.body
    expect not kim.get("/assets/2/schedule").contains("class_id")

    first = kim.get("/months/2026-02/lines?class_id=1&limit=1")
    rest = kim.get("/months/2026-02/lines?class_id=1&after={first.text_at("next")}")
    expect first.int_at("items.0.asset_id") == 1
    expect figures(rest, "items.0.asset_id items.0.class_id") == "3 1"
    expect [1, 2, 99].map(id => {
      kim.get("/months/2026-02/lines?only_late=true&class_id={id}").int_at("items.size")
    }) == [0, 1, 0]
  })
}
