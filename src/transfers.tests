import tasks
import server/scenarios
import ./testing/office { with_press }

with scenarios

const to_lab: Str = `{"date":"2026-04-11","department_id":2}`

test "only the receiving department's manager confirms a transfer, and then it's final" {
  with_press(staff => {
    expect staff.keeper.post("/assets/1/transfers", to_lab).text_at("status") == "pending"
    expect staff.lab.get("/assets/1/entries").int_at("items.size") == 1
    expect staff.lab.get("/transfers?status=pending&department_id=2").int_at("items.size") == 1
    expect staff.shop.get("/transfers").int_at("items.size") == 1
    stranger = office.add_account("max", "manager", office.add_department("Yard"))
    expect stranger.get("/transfers").int_at("items.size") == 0

    expect staff.keeper.post("/transfers/1/confirm", "").status() == 403
    expect staff.shop.post("/transfers/1/confirm", "").status() == 404
    expect staff.shop.post("/transfers/1/reject", "").status() == 404
    expect staff.lab.post("/transfers/1/confirm", "").text_at("status") == "confirmed"

    expect staff.lab.get("/assets/1/entries").text_at("items.1.kind") == "transfer"
    expect staff.lab.get("/transfers?status=pending").int_at("items.size") == 0
    expect staff.keeper.post("/transfers/1/cancel", "").text_at("code") == "not_pending"
    expect staff.keeper.post("/entries/2/void", "").text_at("code") == "transfer_is_final"
  })
}

test "a rejected transfer can't be confirmed" {
  with_press(staff => {
    _ = staff.keeper.post("/assets/1/transfers", to_lab)
    expect staff.lab.post("/transfers/1/reject", "").text_at("status") == "rejected"
    expect staff.lab.post("/transfers/1/confirm", "").text_at("code") == "not_pending"
    expect staff.lab.get("/assets/1/entries").int_at("items.size") == 1
  })
}

test "an asset has to be owned on the day, both when it's asked for and when it's confirmed" {
  with_press(staff => {
    too_early = to_lab.replace("2026", "2025")
    expect staff.keeper.post("/assets/1/transfers", too_early).text_at("code") == "before_purchase"
    expect staff.keeper.post("/assets/1/transfers", to_lab).int_at("id") == 1
    expect staff.keeper.post("/assets/1/disposal", `{"date":"2026-04-10"}`).status() == 201
    expect staff.lab.post("/transfers/1/confirm", "").text_at("code") == "after_disposal"
    expect staff.keeper.post("/transfers/1/cancel", "").text_at("status") == "canceled"
  })
}

test "a transfer that's confirmed and canceled at once ends up as just one of those" {
  with_press(staff => {
    _ = staff.keeper.post("/assets/1/transfers", to_lab)
    (confirmed, canceled) = simulate(
      only: [],
      () => tasks.all(
        () => staff.lab.post("/transfers/1/confirm", "").status(),
        () => staff.keeper.post("/transfers/1/cancel", "").status(),
      ),
    )
    entries = staff.keeper.get("/assets/1/entries").int_at("items.size")
    expect [(200, 409, 2), (409, 200, 1)].has((confirmed, canceled, entries))
  })
}
