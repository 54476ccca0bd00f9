// What the database itself refuses, even of a statement that doesn't come from the server.
import sql
import server/scenarios { move_clock }
import server/test_db
import ./balances { Movement }
import ./testing/backdoor
import ./testing/bodies
import ./testing/office { with_office, with_press }

with scenarios

// ## Classes, assets, entries and transfers

test "the database refuses to delete a class, or to give two the same name" {
  with_office(staff => {
    staff.add_classes()
    expect backdoor.refusal_of("update asset_class set name = 'Vans'").contains("class_by_name")
    expect backdoor.refusal_of("delete from asset_class").contains("class_is_kept")
  })
}

test "the database refuses a second asset with the same tag" {
  with_office(_ => {
    expect backdoor.refusal_of("insert into asset (tag, name) values ('P-1', 'a'), ('P-1', 'b')")
      .contains("asset_by_tag")
  })
}

test "the database refuses to put a purchase back for another department" {
  with_press(staff => {
    expect staff.keeper.post("/entries/1/void", "").status() == 200
    expect backdoor.refusal_of("""
      insert into entry (asset_id, kind, date, cost, scrap_value, life_months, department_id, entered_by)
      values (1, 'purchase', '2026-01-01', 1300, 100, 12, 2, 2)
      """)
      .contains("purchase_keeps_department")
  })
}

test "the database refuses to edit an entry, or to take back its void" {
  with_press(staff => {
    expect backdoor.refusal_of("update entry set cost = 1400").contains("entry_is_only_voided")
    expect staff.keeper.post("/entries/1/void", "").status() == 200
    expect backdoor.refusal_of("update entry set voided_by = null, voided_at = null")
      .contains("entry_is_only_voided")
  })
}

test "the database refuses a transfer that its receiver didn't enter" {
  with_press(_ => {
    expect backdoor.refusal_of("""
      insert into entry (asset_id, kind, date, department_id, entered_by)
      select 1, 'transfer', '2026-04-11', 2, id from account where name = 'sam'
      """)
      .contains("transfer_is_confirmed")
  })
}

// Any of these would move expense to a department whose manager wasn't asked.
test "the database refuses to change a confirmed transfer, or to make one of another entry" {
  with_press(staff => {
    _ = staff.keeper.post("/assets/1/transfers", `{"date":"2026-04-11","department_id":2}`)
    expect staff.lab.post("/transfers/1/confirm", "").status() == 200
    for why in [
      backdoor.refusal_of("update entry set department_id = 1 where id = 2"),
      backdoor.refusal_of("update entry set date = '2026-01-01' where id = 2"),
      backdoor.refusal_of("update entry set voided_by = 1, voided_at = now() where id = 2"),
      backdoor.refusal_of("""
        update entry set kind = 'transfer', cost = null, scrap_value = null, life_months = null
        where id = 1
        """),
    ] {
      expect why.contains("entry_is_only_voided")
    }

    expect backdoor.refusal_of("delete from entry where id = 2").contains("entry_is_kept")
  })
}

// ## A closed month's rows

test "the database refuses any change to a closed month" {
  with_press(staff => {
    staff.close_all(["2026-01"])
    _ = staff.keeper.post("/assets", bodies.press("P-2"))
    move_clock(1s)

    expect backdoor.refusal_of("update closed_month set closed_at = now()")
      .contains("month_is_final")
    expect backdoor.refusal_of("update closed_line set proceeds = 1").contains("line_is_final")
    expect backdoor.refusal_of("update closed_share set expense = 1").contains("share_is_final")
    expect backdoor.refusal_of("delete from closed_share").contains("share_is_kept")
    expect backdoor.refusal_of("insert into closed_share values (1, '2026-01', 2, 0, 0)")
      .contains("share_is_on_time")

    late_line = backdoor.refusal_of(
      "insert into closed_line values (2, '2026-01', 0,0,0,0,0,0,0,0,0,0,0,0,0,0,0,0)"
    )
    expect late_line.contains("line_is_on_time")

    staff.add_classes()
    expect backdoor.refusal_of("update closed_movement set expense = 1")
      .contains("movement_is_final")
    expect backdoor.refusal_of("delete from closed_movement").contains("movement_is_kept")
    expect backdoor.refusal_of(
      "insert into closed_movement values ('2026-01', 1, 0,0,0,0, 0,0,0, 0)"
    ).contains("movement_is_on_time")
  })
}

test "a close stores each class's codes, and the database refuses any change to them" {
  with_press(staff => {
    expect staff.controller.post("/classes", bodies.machines).status() == 201
    staff.close_all(["2026-01"])
    expect test_db.rows("select * from closed_codes")
      == [["2026-01", "1", "1500", "1590", "6100", "2100", "7100"].map(each => some("{each}"))]

    expect staff.controller.post("/classes", bodies.machines.replace("Machines", "Vans")).status()
      == 201
    move_clock(1s)
    expect backdoor.refusal_of("update closed_codes set cost = '1501'").contains("codes_are_final")
    expect backdoor.refusal_of("delete from closed_codes").contains("codes_are_kept")
    expect backdoor.refusal_of("insert into closed_codes values ('2026-01', 2, 1, 1, 1, 1, 1)")
      .contains("codes_are_on_time")
  })
}

// Otherwise a foreign key would refuse these first.
test "the database keeps a month that has no lines, and a line that has no shares" {
  with_press(staff => {
    _ = staff.keeper.post("/assets/1/disposal", `{"date":"2026-01-02"}`)
    staff.close_all(["2026-01", "2026-02"])
    expect backdoor.refusal_of("delete from closed_month where month = '2026-02'")
      .contains("month_is_kept")
    expect backdoor.refusal_of("delete from closed_line").contains("line_is_kept")
  })
}

test "the database refuses a line that's under scrap value, or doesn't add up" {
  with_press(staff => {
    staff.close_all(["2026-01"])
    _ = staff.keeper.post("/assets", bodies.press("P-2"))
    for (closing, remaining, scrap, rule) in [
      (9, 9, 10, "stays_above_scrap"),
      (9, 8, 0, "keeps_every_cent"),
      (8, 9, 0, "reconciles"),
    ] {
      why = backdoor.refusal_of("""
        insert into closed_line
        values (2, '2026-01', 0, 10,0,1,0,0, 0,0,0,0,0, {closing}, 10, 1, {remaining}, {scrap})
        """)
      expect why.contains(rule)
    }
  })
}

// ## A close as a whole

// A statement that closes February, with a line for the press if `lines` is 1. It's right with the
// defaults, if January is closed and nothing more has been entered.
fn close_by_hand(
  month: Str = "2026-02",
  lines: Int = 1,
  opening: Int = 1200,
  share: Int = 100,
  share_of_catch_up: Int = 0,
  class_id: Int? = none,
  movement: Movement = Movement { expense: 100 },
) -> sql.Statement {
  """
    with closed as (insert into closed_month (month, closed_by) values ({month}, 1)),
    line as (
      insert into closed_line
      select 1, {month}, {opening}, 0,0,100,0,0, 0,0,0,0,0, {opening - 100}, 1300, 200, 1100, 100
      limit {lines} returning asset_id, month),
    moved as (
      insert into closed_movement
      select month, {class_id}::bigint, 0, 0, {movement.cost_disposals}, {movement.cost_reclassified},
        {movement.expense}, {movement.accumulated_disposals}, 0, {movement.proceeds}
      from line)
    insert into closed_share select asset_id, month, 1, {share}, {share_of_catch_up} from line
    """
}

test "the database refuses a month that doesn't follow on from the last" {
  with_press(staff => {
    staff.close_all(["2026-01"])
    expect backdoor.refusal_of(close_by_hand(month: "2026-03")).contains("month_is_next")
    expect backdoor.refusal_of(close_by_hand(opening: 1201)).contains("opens_at_last_close")
    expect backdoor.refusal_of(close_by_hand(lines: 0)).contains("opens_at_last_close")
    expect backdoor.refusal_of(close_by_hand(share: 99)).contains("shares_add_up")
    expect backdoor.refusal_of(close_by_hand(share_of_catch_up: 1)).contains("shares_add_up")
    backdoor.run(close_by_hand())
  })
}

test "the database refuses a month whose classes or movements don't match its lines" {
  with_press(staff => {
    staff.add_classes()
    staff.close_all(["2026-01"])
    right = Movement { expense: 100 }
    for (movement, rule) in [
      (Movement {}, "moves_as_lines_do"),
      (Movement { ..right, proceeds: 1 }, "moves_as_lines_do"),
      (Movement { ..right, cost_disposals: 1 }, "moves_as_lines_do"),
      (Movement { ..right, cost_reclassified: 1 }, "reclassified_cancels"),
      (Movement { ..right, cost_disposals: 1, accumulated_disposals: 1 }, "explains_balances"),
    ] {
      expect backdoor.refusal_of(close_by_hand(movement: movement)).contains(rule)
    }

    expect backdoor.refusal_of(close_by_hand(class_id: 1)).contains("moves_as_lines_do")
    staff.reclassify(1, 1)
    expect backdoor.refusal_of(close_by_hand()).contains("has_counted_class")
    staff.close_all(["2026-02"])
  })
}

test "the database refuses a month that leaves out a purchase, an improvement or a void" {
  with_press(staff => {
    staff.close_all(["2026-01"])
    (path, body) = each(
      ("/assets", bodies.press("P-2")),
      ("/assets/1/improvements", copy `{"date":"2026-02-28","amount":0.01}`),
      ("/entries/1/void", copy ""),
    )
    expect staff.keeper.post(path, body).status() < 300
    expect backdoor.refusal_of(close_by_hand()).contains("books_every_cost")
    staff.close_all(["2026-02"])
  })
}

test "the database refuses a month that leaves out a worn-out asset, or its disposal" {
  office.with_worn_laptop(staff => {
    if each(false, true) {
      expect staff.keeper.post("/assets/1/disposal", `{"date":"2026-04-30"}`).status() == 201
    }

    expect backdoor.refusal_of(close_by_hand(month: "2026-04", lines: 0))
      .contains("lists_every_asset")
    staff.close_all(["2026-04"])
  })
}

test "the database refuses a line that lacks its disposal's date" {
  with_press(staff => {
    staff.close_all(["2026-01"])
    expect staff.keeper.post("/assets/1/disposal", `{"date":"2026-02-28"}`).status() == 201
    expect backdoor.refusal_of(close_by_hand()).contains("lists_every_asset")
  })
}
