// The reports on the closed months. They read only what each close stored.
import error
import format { Flat }
import json { Json }
import sql { Row }
import time { YearMonth }
import server/db { Page, Tx }
import server/http
import server/verbs { Verbs }
import ./access { Accountant, Bearer, ClosedLines, Reader }
import ./allocation { Charges }
import ./balances { Movement }
import ./books { Summary }
import ./paging { Paging }
import ./postings { ClassMonth, Journal }
import ./rollforward { ClassPeriod, RollForward }
import ./schedule { Line }

pub fn add_routes(edit router: http.Router<Bearer>) {
  router.query("GET /months", list_months)
  router.query("GET /months/:month", show_report)
  router.query("GET /months/:month/lines", list_lines)

  // These aren't paged, and nothing limits the number of classes or departments.
  router.with(http.Options { cpu: 3s }, group => {
    group.query("GET /months/:month/journal", show_journal)
    group.query("GET /rollforward", show_rollforward)
  })
}

// ## A month's report

pub data ClosedMonth is Json, Row { month: YearMonth, closed_by: Int, closed_at: Moment }
pub data Report is Json { closed: Flat<ClosedMonth>, summary: Flat<Summary> }

fn list_months(_: Accountant, edit tx: Tx, paging: Paging) -> Page<ClosedMonth> {
  tx.page<ClosedMonth>(access.closed_months(), "month desc", paging.page())
}

fn show_report(accountant: Accountant, edit tx: Tx, month: YearMonth) -> Report {
  of_month(edit tx, accountant.reader(), month)
}

pub fn of_month(edit tx: Tx, reader: Reader, month: YearMonth) -> Report {
  closed = closed_month(edit tx, month)
  summary = books.summary(
    edit tx,
    reader.closed_lines().where("month = {month}"),
    reader.closed_shares().where("month = {month}"),
  )
  Report { closed: Flat(closed), summary: Flat(summary) }
}

fn closed_month(edit tx: Tx, month: YearMonth) -> ClosedMonth {
  tx.one<ClosedMonth>("select * from {access.closed_months()} where month = {month}")
    else fail error.not_found("That month hasn't been closed.")
}

// ## A month's lines

data Filter is http.Query { only_late: Bool = false, class_id: Int? = none }
data LineKey is Row { asset_id: Int }
data ReportLine is Json { asset_id: Int, class_id: Int?, line: Flat<Line> }

fn list_lines(
  accountant: Accountant,
  edit tx: Tx,
  month: YearMonth,
  filter: Filter,
  paging: Paging,
) -> Page<ReportLine> {
  _ = closed_month(edit tx, month)
  shares = accountant.reader().closed_shares().where("month = {month}")
  var lines = accountant.reader().closed_lines().where("month = {month}")
  if filter.class_id is some(class_id) { lines = lines.where("class_id = {class_id}") }
  if filter.only_late { lines = lines.where(is_late(accountant.reader(), month)) }

  page = tx.page<LineKey>(lines, "asset_id", paging.page())
  ids = page.items.map(key => key.asset_id)
  found =
    books.load(edit tx, lines.where("asset_id = any({ids})"), shares.where("asset_id = any({ids})"))
  Page {
    items: found.map(each => ReportLine {
      asset_id: each.asset_id,
      class_id: each.class_id,
      line: Flat(each.line),
    }),
    next: page.next,
  }
}

fn is_late(reader: Reader, month: YearMonth) -> sql.Where<ClosedLines> {
  """
    {has_catch_up()} or {has_late_disposal(month)} or {has_late_share(reader, month)}
      or {changes_shown_disposal(reader)}
    """
}

fn has_catch_up() -> sql.Where<ClosedLines> {
  """
    (catch_up_purchases <> 0 or catch_up_improvements <> 0 or catch_up_expense <> 0
      or catch_up_disposals <> 0 or catch_up_proceeds <> 0)
    """
}

// It may move no money.
fn has_late_disposal(month: YearMonth) -> sql.Where<ClosedLines> {
  "disposed_on < {month.first_day()}"
}

// A late transfer shows only in the shares.
fn has_late_share(reader: Reader, month: YearMonth) -> sql.Where<ClosedLines> {
  shares = reader.closed_shares().where("month = {month}")
  """
    exists (
      select 1 from {shares}
      where closed_share.asset_id = closed_line.asset_id and closed_share.catch_up <> 0)
    """
}

// A line only follows one that has a disposal to take that back or change it, which may move no
// money either. Such a line opens at 0, and testing that first saves a search for most others.
fn changes_shown_disposal(reader: Reader) -> sql.Where<ClosedLines> {
  """
    (opening = 0 and (
      select earlier.disposed_on is not null from {reader.closed_lines()} earlier
      where earlier.asset_id = closed_line.asset_id and earlier.month < closed_line.month
      order by earlier.month desc limit 1))
    """
}

// ## The general ledger

fn show_journal(accountant: Accountant, edit tx: Tx, month: YearMonth) -> Journal {
  _ = closed_month(edit tx, month)
  movements = books.movements(edit tx, accountant.closed_movements().where("month = {month}"))
  ids = movements.filter_map((class_id, _) => class_id)
  codes = books.codes(
    edit tx,
    accountant.closed_codes().where("month = {month} and class_id = any({ids})"),
  )
  charges = books.charges(
    edit tx,
    accountant.reader().closed_lines().where("month = {month}"),
    accountant.reader().closed_shares().where("month = {month}"),
  )

  postings.journal_of(movements.map((class_id, moved) => ClassMonth {
    class_id,
    codes: class_id.map(id => codes[id]),
    moved,
    charges: charges.get(class_id) else Charges(),
  }))
}

data Period is http.Query { from: YearMonth, to: YearMonth }

fn show_rollforward(accountant: Accountant, edit tx: Tx, period: Period) -> RollForward {
  Period { from, to } = period
  if from > to {
    fail error.bad_request("The period can't end before it begins.")
  }

  // Months close in order, so those between these are closed too.
  for month in [from, to] { _ = closed_month(edit tx, month) }
  stored = accountant.closed_movements()
  earlier = books.movements(edit tx, stored.where("month < {from}"))
  during = books.movements(edit tx, stored.where("month between {from} and {to}"))

  // Ids count from 1.
  ids = Set.of(earlier.keys() + during.keys()).keys().sorted_by(id => id else 0)
  rollforward.of(ids.map(class_id => ClassPeriod {
    class_id,
    earlier: earlier.get(class_id) else Movement {},
    during: during.get(class_id) else Movement {},
  }))
}
