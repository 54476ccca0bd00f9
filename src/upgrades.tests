// Today's server, on the rows that an older build left.
import sql
import server/db { Schema }
import server/scenarios
import server/test_db
import ./database
import ./main
import ./testing/backdoor
import ./testing/bodies { press_purchase_for }
import ./testing/office { Staff }
import ./testing/printed

with scenarios

// Each older build had only so many of database.stet's steps.
table Build             | steps: Size {
  // It ends with check_against_counted_entries. A correction could still change a purchase's
  // department, and a first close could be empty.
  before_disposal_dates | 26

  // It ends with movement_is_on_time. There were classes, but they couldn't be corrected.
  before_stored_codes   | 42
}

// Starts on what the build left: the two departments, one asset, and `rows`.
fn with_old_rows(build: Build, rows: [Sql], scene: fn(Staff)) {
  base: List<Sql> = [
    "insert into department (name) values ('Shop'), ('Lab')",
    "insert into asset (tag, name) values ('P-1', 'Press')",
  ]
  test_db.run(
    main.main,
    database.Migrations.steps[..build.steps],
    settings: office.settings,
    inserts: base + rows,
    () => scene(office.staff_of(1, 2)),
  )
}

// ## What's refused today

// An older build could begin with an empty month. After any other, another rule would refuse first.
test "the database refuses a month before the first, even if there's nothing in it" {
  empty: Sql = "insert into closed_month (month, closed_by) values ('2025-12', 1)"
  with_old_rows(:before_disposal_dates, [empty], staff => {
    expect backdoor.refusal_of("insert into closed_month (month, closed_by) values ('2025-11', 1)")
      .contains("month_is_next")
    staff.close_all(["2026-01"])
  })
}

test "a correction of the department that was entered before the rule still stands" {
  corrected: Sql = """
    insert into entry
      (asset_id, kind, date, cost, scrap_value, life_months, department_id, entered_by, voided_by,
        voided_at)
    values (1, 'purchase', '2026-01-01', 1300, 100, 12, 1, 1, 1, now()),
      (1, 'purchase', '2026-01-01', 1300, 100, 12, 2, 1, null, null)
    """
  with_old_rows(:before_disposal_dates, [corrected], staff => {
    expect staff.close("2026-01").int_at("departments.0.department_id") == 2
    expect staff.keeper.put("/assets/1/purchase", press_purchase_for(1)).text_at("code")
      == "needs_transfer"
    expect staff.keeper.put("/assets/1/purchase", press_purchase_for(2)).status() == 200
  })
}

// ## Disposals from before lines had their dates

// January and February, as a build from before `disposed_on` closed them. Each asset cost 900.00
// over one month. 1 was disposed of at that value, and the others were worn down to zero. Then 2
// was sold for 50.00, 3 was scrapped for nothing, and 4 was kept. The disposal of 1 is entry 5.
const old_months: [Sql] = [
  """
    insert into asset (tag, name) select n, 'Laptop' from generate_series(2, 4) n;
    insert into entry (asset_id, kind, date, cost, scrap_value, life_months, department_id, entered_by)
      select id, 'purchase', '2026-01-01', 900, 0, 1, 1, 1 from asset order by id;
    insert into entry (asset_id, kind, date, proceeds, entered_by)
      values (1, 'disposal', '2026-01-20', 0, 1), (2, 'disposal', '2026-02-10', 50, 1),
        (3, 'disposal', '2026-02-10', 0, 1)
    """,
  """
    with closed as (insert into closed_month (month, closed_by) values ('2026-01', 1)),
    lines as (
      insert into closed_line values
        (1, '2026-01', 0, 900,0,0,900,0, 0,0,0,0,0, 0, 900, 0, 900, 0),
        (2, '2026-01', 0, 900,0,900,0,0, 0,0,0,0,0, 0, 900, 900, 0, 0),
        (3, '2026-01', 0, 900,0,900,0,0, 0,0,0,0,0, 0, 900, 900, 0, 0),
        (4, '2026-01', 0, 900,0,900,0,0, 0,0,0,0,0, 0, 900, 900, 0, 0))
    insert into closed_share select n, '2026-01', 1, 900, 0 from generate_series(2, 4) n
    """,
  """
    with closed as (insert into closed_month (month, closed_by) values ('2026-02', 1))
    insert into closed_line values (2, '2026-02', 0, 0,0,0,0,50, 0,0,0,0,0, 0, 900, 900, 0, 0)
    """,
]

test "a disposal that an old month showed as an amount isn't shown again, and any other is" {
  with_old_rows(:before_disposal_dates, old_months, staff => {
    expect staff.keeper.get("/assets/1/schedule").int_at("open.size") == 0
    expect staff.keeper.get("/assets/3/schedule").int_at("open.size") == 1
    staff.close_all(["2026-03", "2026-04"])
    expect printed.lines(staff, "2026-01") == "1, 2, 3, 4"
      and printed.lines(staff, "2026-02") == "2"
    expect printed.lines(staff, "2026-03") == "3 on 2026-02-10, 4"
    expect printed.lines(staff, "2026-04") == "4"

    // Another date in the same month moves no money.
    expect staff.keeper.post("/entries/5/void", "").status() == 200
    expect staff.keeper.post("/assets/1/disposal", `{"date":"2026-01-21"}`).status() == 201
    staff.close_all(["2026-05", "2026-06"])
    expect printed.lines(staff, "2026-05") == "1 on 2026-01-21, 4"
    expect printed.lines(staff, "2026-06") == "4"
  })
}

test "a disposal that got another date after the last of the old months is shown" {
  redated: Sql = """
    update entry set voided_by = 1, voided_at = now() where id = 5;
    insert into entry (asset_id, kind, date, proceeds, entered_by, entered_at)
      values (1, 'disposal', '2026-01-21', 0, 1, now() + interval '1 minute')
    """

  // Still older builds didn't count a close's entries.
  uncounted: Sql = "delete from counted_entry"
  rows = old_months + if each(true, false) { [redated] } else { [redated, uncounted] }
  with_old_rows(:before_disposal_dates, rows, staff => {
    staff.close_all(["2026-03"])
    expect printed.lines(staff, "2026-03") == "1 on 2026-01-21, 3 on 2026-02-10, 4"
  })
}

// The month's total, which is also its only row.
fn total_in(staff: Staff, month: Str) -> Text {
  [row, total] =
    printed.rollforward(staff, month, month) else panic("the old months have no classes")
  expect row == total.replace("total", "no class")
  total.trim_prefix("total: ")
}

test "an old disposal counts from the month that showed it, and a worn-out asset keeps its balances" {
  with_old_rows(:before_disposal_dates, old_months, staff => {
    staff.add_classes()
    for asset_id in 1..=4 { staff.reclassify(asset_id, 1) }
    staff.close_all(["2026-03"])

    expect total_in(staff, "2026-01") == "0 3600 0 900 0 2700 | 0 2700 0 0 2700 | 0"
    expect total_in(staff, "2026-02") == "2700 0 0 900 0 1800 | 2700 0 900 0 1800 | 0"
    expect printed.journal(staff, "2026-02")
      == ["disposal, no class: clearing 50, accumulated 900, cost -900, gain -50"]
    expect printed.rollforward(staff, "2026-03", "2026-03") == [
      "no class: 1800 0 0 0 -1800 0 | 1800 0 0 -1800 0 | 0",
      "class 1: 0 0 0 900 1800 900 | 0 0 900 1800 900 | 0",
      "total: 1800 0 0 900 0 900 | 1800 0 900 0 900 | 0",
    ]
  })
}

// The same build's March. Asset 1 got a late improvement, and the sale of 2 was voided.
const old_march: [Sql] = [
  """
    insert into entry (asset_id, kind, date, amount, entered_by)
      values (1, 'improvement', '2026-01-10', 60, 1);
    update entry set voided_by = 1, voided_at = now() where id = 6
    """,
  """
    with closed as (insert into closed_month (month, closed_by) values ('2026-03', 1))
    insert into closed_line values
      (1, '2026-03', 0, 0,0,0,0,0, 0,60,0,60,0, 0, 960, 0, 960, 0),
      (2, '2026-03', 0, 0,0,0,0,0, 0,0,0,0,-50, 0, 900, 900, 0, 0)
    """,
]

test "an old disposal may be corrected or taken back, in an old month or a new one" {
  with_old_rows(:before_disposal_dates, old_months + old_march, staff => {
    expect staff.keeper.post("/entries/5/void", "").status() == 200
    staff.close_all(["2026-04"])

    expect total_in(staff, "2026-01") == "0 3600 0 900 0 2700 | 0 2700 0 0 2700 | 0"
    expect total_in(staff, "2026-03") == "1800 0 60 -840 0 2700 | 1800 0 -900 0 2700 | 0"
    expect total_in(staff, "2026-04") == "2700 0 0 -60 0 2760 | 2700 960 900 0 2760 | 0"
    expect printed.lines(staff, "2026-03", only_late: true) == "1, 2"
    expect printed.lines(staff, "2026-04", only_late: true) == "1, 3 on 2026-02-10"
  })
}

// ## Journals from before a month stored its codes

// January, as a build that didn't store a month's codes closed it. The press is in Machines.
const old_january: [Sql] = [
  """
    insert into asset_class (name, cost, accumulated, expense, clearing, gain)
      values ('Machines', '1500', '1590', '6100', '2100', '7100');
    update asset set class_id = 1;
    insert into entry (asset_id, kind, date, cost, scrap_value, life_months, department_id, entered_by)
      values (1, 'purchase', '2025-12-01', 1300, 100, 12, 1, 1);
    insert into entry (asset_id, kind, date, proceeds, entered_by)
      values (1, 'disposal', '2026-01-10', 1000, 1)
    """,
  """
    with closed as (insert into closed_month (month, closed_by) values ('2026-01', 1)),
    line as (
      insert into closed_line values
        (1, '2026-01', 0, 0,0,0,1200,1000, 1300,0,100,0,0, 0, 1300, 100, 1200, 100, '2026-01-10', 1)),
    moved as (insert into closed_movement values ('2026-01', 1, 1300, 0, 1300, 0, 100, 100, 0, 1000))
    insert into closed_share values (1, '2026-01', 1, 0, 100)
    """,
]

test "a month that was closed before codes were stored keeps its journal through a correction" {
  with_old_rows(:before_stored_codes, old_january, staff => {
    staff.correct_class(1, bodies.plant)
    expect printed.journal(staff, "2026-01") == [
      "addition, class 1: 1500 1300, 2100 -1300",
      "depreciation, class 1: 6100 for 1 100, 1590 -100",
      "disposal, class 1: 2100 1000, 1590 100, 1500 -1300, 7100 200",
    ]
  })
}
