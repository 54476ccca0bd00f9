// The rules of a close, and what happens when one fails or is retried.
import server/scenarios { kill, start }
import server/test_db
import ./money
import ./testing/backdoor
import ./testing/bodies
import ./testing/office { with_press }

with scenarios

test "months close once each, in order, and only after they've ended" {
  with_press(staff => {
    expect staff.close("2027-03").text_at("code") == "not_ended"
    expect staff.close("0226-12").status() == 404
    staff.close_all(["2026-12"])
    expect staff.close("2026-12").text_at("code") == "already_closed"
    expect staff.close("2026-11").text_at("code") == "already_closed"
    expect staff.close("2027-02").text_at("code") == "out_of_order"
    staff.close_all(["2027-01", "2027-02"])
    expect staff.close("2027-03").text_at("code") == "not_ended"
    expect staff.close("2027-13").status() == 404
  })
}

test "a first close needs a standing purchase in or before its month, and a later one doesn't" {
  with_press(staff => {
    refused = staff.close("1926-01")
    expect refused.status() == 409 and refused.text_at("code") == "nothing_to_close"
    expect staff.close("2025-12").text_at("code") == "nothing_to_close"

    expect staff.keeper.post("/entries/1/void", "").status() == 200
    expect staff.close("2026-01").text_at("code") == "nothing_to_close"
    expect staff.close("2027-03").text_at("code") == "not_ended"
    expect staff.keeper.get("/months").int_at("items.size") == 0

    on_last_day = bodies.press_purchase.replace("01-01", "01-31")
    expect staff.keeper.put("/assets/1/purchase", on_last_day).int_at("id") == 2
    staff.close_all(["2026-01"])
    expect staff.keeper.post("/entries/2/void", "").status() == 200
    staff.close_all(["2026-02", "2026-03"])
  })
}

test "a close stores one movement for each class, however large, over all of its batches" {
  with_press(staff => {
    staff.add_classes()
    for at in 0..=batch_size {
      largest = bodies.press("A-{at}").replace("1300", "9999999999.99")
      expect staff.keeper.post("/assets", bodies.in_class(largest, 2)).status() == 201
    }

    staff.close_all(["2026-01"])
    expect test_db.rows("select class_id, purchases from closed_movement order by class_id")
      == [[some("2"), some("{money.max_amount * (batch_size + 1)}")], [none, some("1300.00")]]
  })
}

test "a close that loses its shares is the server's failure, and leaves the month open" {
  with_press(staff => {
    backdoor.run("create rule lose as on insert to closed_share do instead nothing")
    expect staff.close("2026-01").status() == 500
    expect staff.keeper.get("/months/2026-01").status() == 404

    // The server's connections have prepared the insert as nothing, so it needs new ones.
    backdoor.run("drop rule lose on closed_share")
    kill()
    start([])
    staff.close_all(["2026-01"])
  })
}

test "whatever the database refuses of a close is the server's failure, and leaves the month open" {
  with_press(staff => {
    expect staff.keeper.post("/assets", bodies.press("P-2")).status() == 201
    match each(0..4) {
      0 => backdoor.run("alter table closed_line add check (closing = 0)")
      1 => backdoor.run("alter table closed_share add unique (month)")
      2 => backdoor.run("alter table closed_month add foreign key (closed_by) references asset")
      else => backdoor.run("alter table closed_share add column note text not null")
    }

    expect staff.close("2026-01").status() == 500
    expect staff.keeper.get("/months/2026-01").status() == 404
  })
}

test "a close's key gets the same report again, and serves no other request" {
  with_press(staff => {
    keyed = staff.controller.with_header("idempotency-key", "close")
    january = keyed.post("/months/2026-01/close", "")
    again = keyed.post("/months/2026-01/close", "")
    expect (again.status(), again.body) == (201, january.body)
    expect keyed.post("/months/2026-02/close", "").text_at("code") == "key_reused"

    other = office.add_account("cole", "controller").with_header("idempotency-key", "close")
    expect other.post("/months/2026-01/close", "").text_at("code") == "already_closed"
    blank = staff.controller.with_header("idempotency-key", " ")
    expect blank.post("/months/2026-02/close", "").status() == 400
  })
}

test "whatever fails, retrying an entry and a close makes each exactly once" {
  set_time_limit(5m)
  with_press(staff => {
    keeper = staff.keeper.with_header("idempotency-key", "entry")
    controller = staff.controller.with_header("idempotency-key", "close")
    simulate(() => {
      _ = controller.post("/months/2026-01/close", "")
      _ = keeper.post("/assets/1/improvements", `{"date":"2026-02-10","amount":110}`)
    })

    expect controller.post("/months/2026-01/close", "").json_at("closing") == "1200.00"
    expect keeper.post("/assets/1/improvements", `{"date":"2026-02-10","amount":110}`).status()
      == 201
    expect staff.close("2026-02").json_at("closing") == "1200.00"
    expect keeper.get("/assets/1/entries").int_at("items.size") == 2
  })
}
