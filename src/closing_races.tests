// Requests that arrive while a month is closing.
import json
import tasks
import time { YearMonth }
import server/scenarios { Reply, TestClient }
import server/test_db
import ./closing { batch_size }
import ./history { Entry }
import ./model { Position }
import ./schedule { Line }
import ./testing/backdoor
import ./testing/bodies
import ./testing/holds
import ./testing/office { Staff, with_press }
import ./testing/printed
import ./testing/sample_writes
import ./testing/samples { bought, moved, press }

with scenarios

const in_january: Str = `{"date":"2026-01-10","amount":120}`

// ## Other writes

test "an entry that's made during a close lands in that month or the next, once" {
  with_press(staff => {
    (january, entered) = simulate(only: [], () => {
      tasks.all(
        () => staff.close("2026-01"),
        () => staff.keeper.post("/assets/1/improvements", in_january),
      )
    })

    expect entered.status() == 201

    february = staff.close("2026-02")
    landed = [january.json_at("current.improvements"), february.json_at("catch_up.improvements")]
    expect landed.sorted() == ["0.00", "120.00"]
    expect february.json_at("opening") == january.json_at("closing")
    expect february.json_at("closing") == "1200.00"
  })
}

// The press's lines, if January is closed with one list of entries, and February with another.
fn modeled_lines(at_first: [Entry], at_last: [Entry]) -> List<Line> {
  booked = model.position_after(at_first, YearMonth { year: 2026, month: 1 })
  january = model.lines_ahead(at_first, Position {}, :ordinary, 0)[0]
  february = model.lines_ahead(at_last, booked, :ordinary, 1)[0]
  [january, february].filter(each => each.is_listed()).map(each => each.line)
}

// Closes January during `change`, which leaves the press with the entries in `changed`. January has
// to have all of the change or none of it, and February the rest.
fn race_close(staff: Staff, changed: [Entry], change: concurrent fn() -> Reply) {
  (january, reply) = simulate(only: [], () => tasks.all(() => staff.close("2026-01"), change))
  expect january.status() == 201 and reply.status() == 200

  staff.close_all(["2026-02"])
  expect staff.keeper.get("/months/2026-01").body == january.body
  lines = json.decode<List<Line>>(staff.keeper.get("/assets/1/schedule").json_at("closed"))
  expect [modeled_lines(changed, changed), modeled_lines([press()], changed)].has(lines)
}

test "a void that's made during a close lands whole in that month or the next" {
  with_press(staff => {
    _ = staff.keeper.post("/assets", bodies.press("P-2"))  // so that there's something to close
    race_close(staff, [], () => staff.keeper.post("/entries/1/void", ""))
  })
}

test "the books never begin with an empty month, even if their only purchase is voided meanwhile" {
  with_press(staff => {
    (january, voided) = simulate(only: [], () => {
      tasks.all(() => staff.close("2026-01"), () => staff.keeper.post("/entries/1/void", ""))
    })

    expect voided.status() == 200
    if january.status() == 201 {
      expect january.json_at("closing") == "1200.00"
    } else {
      expect january.text_at("code") == "nothing_to_close"
      expect staff.keeper.get("/months").int_at("items.size") == 0
    }
  })
}

// A correction is a void and an entry, and a close must never see just the void.
test "a purchase that's corrected during a close lands whole in that month or the next" {
  with_press(staff => {
    dearer = bodies.press_purchase.replace("1300", "2500")
    changed = [bought("2026-01-01", 2500, 100, 12)]
    race_close(staff, changed, () => staff.keeper.put("/assets/1/purchase", dearer))
  })
}

test "a transfer that's confirmed during a close lands whole in that month or the next" {
  with_press(staff => {
    _ = staff.keeper.post("/assets/1/transfers", `{"date":"2026-01-11","department_id":2}`)
    changed = [press(), moved("2026-01-11", 2)]
    race_close(staff, changed, () => staff.lab.post("/transfers/1/confirm", ""))
  })
}

test "a change of class during a close lands whole in that month or the next" {
  with_press(staff => {
    staff.add_classes()
    staff.close_all(["2026-01"])
    (february, changed) = simulate(only: [], () => {
      tasks.all(
        () => staff.close("2026-02"),
        () => staff.keeper.put("/assets/1/class", `{"class_id":1}`),
      )
    })

    expect february.status() == 201 and changed.status() == 200
    staff.close_all(["2026-03"])
    was_counted = staff.keeper.get("/months/2026-02/lines").contains("class_id")
    worn = if was_counted { 100 } else { 200 }
    expect printed.rollforward(staff, "2026-02", "2026-03") == [
      "no class: 1300 0 0 0 -1300 0 | 100 {worn - 100} 0 {-worn} 0 | 0",
      "class 1: 0 0 0 0 1300 1300 | 0 {300 - worn} 0 {worn} 300 | 1000",
      "total: 1300 0 0 0 0 1300 | 100 200 0 0 300 | 1000",
    ]
  })
}

const as_machines: Str = "depreciation, class 1: 6100 for 1 100, 1590 -100"
const as_plant: Str = "depreciation, class 1: 6110 for 1 100, 1595 -100"

test "a class that's corrected during a close has all its new codes in that month or the next" {
  with_press(staff => {
    staff.add_classes()
    staff.reclassify(1, 1)
    staff.close_all(["2026-01"])
    (february, _) = simulate(only: [], () => {
      tasks.all(() => staff.close("2026-02"), () => staff.correct_class(1, bodies.plant))
    })

    expect february.status() == 201
    posted = printed.journal(staff, "2026-02")
    expect posted == [as_machines] or posted == [as_plant]
    staff.close_all(["2026-03"])
    expect printed.journal(staff, "2026-03") == [as_plant]
  })
}

test "a close uses the codes that stood when it began" {
  with_press(staff => {
    staff.add_classes()
    staff.reclassify(1, 1)
    staff.close_all(["2026-01"])
    expect holds.close_around(staff, "2026-02", () => staff.correct_class(1, bodies.plant)).status()
      == 201
    staff.close_all(["2026-03"])
    expect printed.journal(staff, "2026-02") == [as_machines]
      and printed.journal(staff, "2026-03") == [as_plant]
  })
}

test "no write waits for a close, or makes it start over" {
  with_press(staff => {
    // When the writes come, the close has passed the first asset, and has yet to reach the last.
    for at in 1..=batch_size { _ = staff.keeper.post("/assets", bodies.press("A-{at}")) }
    writes = sample_writes.all_but_close(staff, each(1, batch_size + 1), office.admin())

    // This counts how often the close began, since a rollback doesn't undo a sequence.
    backdoor.run("create sequence tries")
    backdoor.run("alter table closed_month add column try bigint default nextval('tries')")
    january = holds.close_around(staff, "2026-01", () => {
      for at, (client, method, path, body) in writes {
        keyed = client.with_header("idempotency-key", "write-{at}").with_timeout(1s)
        expect keyed.call(method, path, body).end is :status(200 | 201 | 204)
      }
    })

    // January is as it stood when the close began.
    expect january.status() == 201 and january.json_at("closing") == "{1200 * (batch_size + 1)}.00"
    expect not staff.controller.get("/months/2026-01/lines").contains("class_id")
    expect test_db.rows("select try from closed_month") == [[some("1")]]
  })
}

test "a correction of a class doesn't wait for a close that has the same key" {
  with_press(staff => {
    staff.add_classes()
    keyed = staff.controller.with_header("idempotency-key", "close")
    january = holds.close_around(staff, "2026-01", () => {
      expect keyed.with_timeout(1s).put("/classes/1", bodies.plant).end is :status(200)
    })

    expect january.status() == 201
  })
}

// ## Other closes

test "of two closes at once, of one month or with a gap between, only one is made" {
  with_press(staff => {
    months = ["2026-01", each("2026-01", "2026-03")]
    replies = simulate(only: [], () => tasks.map_index(2, at => staff.close(months[at])))
    expect replies.map(reply => reply.status()).sorted() == [201, 409]

    lost = if replies[0].status() == 409 { 0 } else { 1 }
    afterward = if months[lost] == "2026-03" { "out_of_order" } else { "already_closed" }
    expect replies[lost].text_at("code") == afterward
      or replies[lost].text_at("code") == "close_running"
    expect staff.close(months[lost]).text_at("code") == afterward
    expect staff.keeper.get("/assets/1/schedule").int_at("closed.size") == 1
  })
}

test "closes that are sent during another are refused at once, and hold up no entry" {
  with_press(staff => {
    january = holds.close_around(staff, "2026-01", () => {
      (codes, entered) = tasks.all(
        () => tasks.map_index(20, _ => {
          refused = staff.controller.with_timeout(1s).post("/months/2026-01/close", "")
          if refused.end is :status(409) { refused.text_at("code") } else { "{refused.end}" }
        }),
        () => {
          _ = tasks.sleep(100ms)
          staff.keeper.with_timeout(1s).post("/assets/1/improvements", in_january)
        },
      )

      expect entered.end is :status(201)
      expect codes.all(code => code == "close_running")
    })

    expect january.json_at("closing") == "1200.00"
    expect staff.close("2026-01").text_at("code") == "already_closed"
  })
}

test "any other close is refused while one runs, whatever its month, sender or key" {
  with_press(staff => {
    cole = office.add_account("cole", "controller")
    senders: List<TestClient> = [
      staff.controller,
      staff.controller.with_header("idempotency-key", "another"),
      cole.with_header("idempotency-key", "close"),
    ]

    january = holds.close_around(staff, "2026-01", () => {
      for sender in senders {
        for month in ["1926-01", "2026-01", "2026-02", "2026-05", "2027-03"] {
          refused = sender.with_timeout(100ms).post("/months/{month}/close", "")
          expect refused.end is :status(409) and refused.text_at("code") == "close_running"
        }
      }
    })

    // A refusal doesn't use up its key.
    expect january.status() == 201 and senders[1].post("/months/2026-02/close", "").status() == 201
  })
}

test "retries of a close that's running wait for its report, and hold up no entry" {
  with_press(staff => {
    keyed = staff.controller.with_header("idempotency-key", "close")
    (january, retries) = tasks.all(
      () => holds.close_around(staff, "2026-01", () => {
        _ = tasks.sleep(2s)
        entered = staff.keeper.with_timeout(1s).post("/assets/1/improvements", in_january)
        expect entered.end is :status(201)
      }),
      () => {
        _ = tasks.sleep(1s)
        tasks.map_index(20, _ => keyed.post("/months/2026-01/close", ""))
      },
    )

    expect retries.all(retry => (retry.status(), retry.body) == (201, january.body))
  })
}
