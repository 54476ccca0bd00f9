// The stored figures of the closed months. They're written once, and never worked out again.
import json { Json }
import sql { Row }
import time { Date, YearMonth }
import server/db { Tx }
import ./access {
  ClosedCodes, ClosedLines, ClosedMovements, ClosedShares, Controller, UndatedDisposals,
}
import ./allocation { Charges }
import ./balances { Movement, Movements }
import ./flows { Flows }
import ./money { Money }
import ./postings { Codes }
import ./schedule { Line, Share, Totals }

pub data AssetLine { asset_id: Int, class_id: Int?, line: Line }

// A line's second Flows, under other names.
data CatchUpColumns is Row {
  catch_up_purchases: Money,
  catch_up_improvements: Money,
  catch_up_expense: Money,
  catch_up_disposals: Money,
  catch_up_proceeds: Money,
}

data LineRow is Row {
  asset_id: Int,
  class_id: Int?,
  month: YearMonth,
  opening: Money,
  current: Flows,
  catch_up: CatchUpColumns,
  closing: Money,
  cost_to_date: Money,
  expense_to_date: Money,
  remaining_value: Money,
  scrap_value: Money,
  disposed_on: Date?,
}

data ShareRow is Row { asset_id: Int, month: YearMonth, share: Share }
data MovementRow is Row { month: YearMonth, class_id: Int?, movement: Movement }

// It's none until the first close, which may name any month.
pub fn first_open_month(edit tx: Tx) -> YearMonth? {
  last =
    try tx.one<YearMonth>("select month from {access.closed_months()} order by month desc limit 1")
  last.plus_months(1) else panic("a closed month has ended, so another follows it")
}

pub fn save(edit tx: Tx, controller: Controller, lines: [AssetLine]) {
  shares = lines.flat_map(each => each.line.departments.map(share => {
    ShareRow { asset_id: each.asset_id, month: each.line.month, share }
  }))

  rows = lines.map(each => row_of(each.asset_id, each.class_id, each.line))
  _ = tx.insert_all(controller.closed_lines(), rows)
  _ = tx.insert_all(controller.closed_shares(), shares)
}

pub fn save_movements(edit tx: Tx, controller: Controller, month: YearMonth, moved: Movements) {
  rows = moved.map((class_id, movement) => MovementRow { month, class_id, movement })
  _ = tx.insert_all(controller.closed_movements(), rows)
}

// In order of asset, and then of month. `shares` has to cover the same lines.
pub fn load(
  edit tx: Tx,
  lines: sql.Rows<ClosedLines>,
  shares: sql.Rows<ClosedShares>,
) -> List<AssetLine> {
  var by_line = Map<(Int, YearMonth), List<Share>>()
  for row in tx.all<ShareRow>("select * from {shares} order by department_id") {
    by_line.get_or_insert((row.asset_id, row.month), []).push(row.share)
  }

  tx.all<LineRow>("select * from {lines} order by asset_id, month").map(row => {
    departments = by_line.get((row.asset_id, row.month)) else []
    AssetLine { asset_id: row.asset_id, class_id: row.class_id, line: row.line(departments) }
  })
}

// What an asset's closed lines add up to, and the disposal and class that the last of them showed.
pub data Booked { totals: Totals = Totals {}, shown_disposal: Date? = none, class_id: Int? = none }

data BookedFlows is Row { asset_id: Int, flows: Flows, shown_disposal: Date?, class_id: Int? }
data BookedCharge is Row { asset_id: Int, department_id: Int, amount: Money }

// By the asset's id. One that has no lines is left out.
pub fn booked(
  edit tx: Tx,
  lines: sql.Rows<ClosedLines>,
  shares: sql.Rows<ClosedShares>,
  undated: sql.Rows<UndatedDisposals>,
) -> Map<Int, Booked> {
  sums = tx.all<BookedFlows>("""
    select sums.*,
      coalesce(
        (select closed_line.disposed_on from {lines}
          where closed_line.asset_id = sums.asset_id and closed_line.month = sums.last_month),
        (select undated_disposal.date from {undated}
          where undated_disposal.asset_id = sums.asset_id
            and undated_disposal.month = sums.last_month)) as shown_disposal,
      (select closed_line.class_id from {lines}
        where closed_line.asset_id = sums.asset_id and closed_line.month = sums.last_month)
    from (
      select asset_id, max(month) as last_month,
        sum(purchases + catch_up_purchases) as purchases,
        sum(improvements + catch_up_improvements) as improvements,
        sum(expense + catch_up_expense) as expense,
        sum(disposals + catch_up_disposals) as disposals,
        sum(proceeds + catch_up_proceeds) as proceeds
      from {lines} group by asset_id) sums
    """)
  charges = tx.all<BookedCharge>("""
    select asset_id, department_id, sum(expense + catch_up) as amount
    from {shares} group by asset_id, department_id
    """)

  var found = Map.of(sums, row => {
    totals = Totals { flows: row.flows }
    (row.asset_id, Booked { totals, shown_disposal: row.shown_disposal, class_id: row.class_id })
  })

  for charge in charges {
    edit asset = found.get(charge.asset_id) else panic("a share belongs to a line")
    asset.totals.charges[charge.department_id] = charge.amount
  }

  found
}

pub data Summary is Json {
  opening: Money,
  current: Flows,
  catch_up: Flows,
  closing: Money,
  gain_on_disposals: Money,  // It includes catch-up, and is negative for a loss.
  departments: List<Share>,
}

data SummedLines is Row { opening: Money, current: Flows, catch_up: CatchUpColumns, closing: Money }

// What one month's lines add up to.
pub fn summary(
  edit tx: Tx,
  lines: sql.Rows<ClosedLines>,
  shares: sql.Rows<ClosedShares>,
) -> Summary {
  found = tx.one<SummedLines>("""
    select
      coalesce(sum(opening), 0) as opening,
      coalesce(sum(purchases), 0) as purchases,
      coalesce(sum(improvements), 0) as improvements,
      coalesce(sum(expense), 0) as expense,
      coalesce(sum(disposals), 0) as disposals,
      coalesce(sum(proceeds), 0) as proceeds,
      coalesce(sum(catch_up_purchases), 0) as catch_up_purchases,
      coalesce(sum(catch_up_improvements), 0) as catch_up_improvements,
      coalesce(sum(catch_up_expense), 0) as catch_up_expense,
      coalesce(sum(catch_up_disposals), 0) as catch_up_disposals,
      coalesce(sum(catch_up_proceeds), 0) as catch_up_proceeds,
      coalesce(sum(closing), 0) as closing
    from {lines}
    """)
  departments = tx.all<Share>("""
    select department_id, sum(expense) as expense, sum(catch_up) as catch_up
    from {shares} group by department_id order by department_id
    """)

  sums = found else panic("a sum has a row")
  moved = sums.current.plus(sums.catch_up.flows())
  Summary {
    opening: sums.opening,
    current: sums.current,
    catch_up: sums.catch_up.flows(),
    closing: sums.closing,
    gain_on_disposals: moved.proceeds - moved.disposals,
    departments,
  }
}

data SummedMovement is Row { class_id: Int?, movement: Movement }

// What these add up to for each class. They're in order of id, after the assets with no class.
pub fn movements(edit tx: Tx, rows: sql.Rows<ClosedMovements>) -> Movements {
  sums = tx.all<SummedMovement>("""
    select class_id,
      sum(purchases) as purchases,
      sum(improvements) as improvements,
      sum(cost_disposals) as cost_disposals,
      sum(cost_reclassified) as cost_reclassified,
      sum(expense) as expense,
      sum(accumulated_disposals) as accumulated_disposals,
      sum(accumulated_reclassified) as accumulated_reclassified,
      sum(proceeds) as proceeds
    from {rows} group by class_id order by class_id nulls first
    """)
  Map.of(sums, row => (row.class_id, row.movement))
}

data CodesRow is Row { class_id: Int, codes: Codes }

// By the class's id. `rows` has to be those of one month.
pub fn codes(edit tx: Tx, rows: sql.Rows<ClosedCodes>) -> Map<Int, Codes> {
  Map.of(tx.all<CodesRow>("select * from {rows}"), row => (row.class_id, row.codes))
}

data SummedCharge is Row { class_id: Int?, department_id: Int, amount: Money }

// What each department bore of each class's expense, by the class's id and in order of department.
// `lines` and `shares` have to be those of one month.
pub fn charges(
  edit tx: Tx,
  lines: sql.Rows<ClosedLines>,
  shares: sql.Rows<ClosedShares>,
) -> Map<Int?, Charges> {
  // Postgres takes a month that has just closed to be empty, so it could plan a join very badly.
  sums = tx.all<SummedCharge>("""
    select
      (select closed_line.class_id from {lines} where closed_line.asset_id = closed_share.asset_id),
      department_id, sum(expense + catch_up) as amount
    from {shares} group by class_id, department_id order by department_id
    """)

  var found = Map<Int?, Charges>()
  for row in sums {
    found.get_or_insert(row.class_id, Charges())[row.department_id] = row.amount
  }

  found
}

fn row_of(asset_id: Int, class_id: Int?, line: Line) -> LineRow {
  claim result.line(line.departments) == line

  LineRow {
    asset_id,
    class_id,
    month: line.month,
    opening: line.opening,
    current: line.current,
    catch_up: CatchUpColumns {
      catch_up_purchases: line.catch_up.purchases,
      catch_up_improvements: line.catch_up.improvements,
      catch_up_expense: line.catch_up.expense,
      catch_up_disposals: line.catch_up.disposals,
      catch_up_proceeds: line.catch_up.proceeds,
    },
    closing: line.closing,
    cost_to_date: line.cost_to_date,
    expense_to_date: line.expense_to_date,
    remaining_value: line.remaining_value,
    scrap_value: line.scrap_value,
    disposed_on: line.disposed_on,
  }
}

fn LineRow.line(self, departments: [Share]) -> Line {
  Line {
    month: @month,
    opening: @opening,
    current: @current,
    catch_up: @catch_up.flows(),
    closing: @closing,
    cost_to_date: @cost_to_date,
    expense_to_date: @expense_to_date,
    remaining_value: @remaining_value,
    scrap_value: @scrap_value,
    departments,
    disposed_on: @disposed_on,
  }
}

fn CatchUpColumns.flows(self) -> Flows {
  Flows {
    purchases: @catch_up_purchases,
    improvements: @catch_up_improvements,
    expense: @catch_up_expense,
    disposals: @catch_up_disposals,
    proceeds: @catch_up_proceeds,
  }
}
