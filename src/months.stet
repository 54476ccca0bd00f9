// The routes that close a month and report on it. A report reads only what the close stored.
import error
import format { Flat }
import json { Json }
import sql { Row }
import time { YearMonth }
import server/db { Page, Tx }
import server/http { Created }
import server/repeats
import server/verbs { Verbs }
import ./access { Accountant, Bearer, Controller, Reader }
import ./allocation { Charges }
import ./balances { Movement }
import ./books { Summary }
import ./closing
import ./paging { Paging }
import ./postings { ClassMonth, Journal }
import ./rollforward { ClassPeriod, RollForward }
import ./schedule { Line }
import ./writes { NoFields, Writing }

pub fn add_routes(edit router: http.Router<Bearer>) {
  router.query("GET /months", list_months)
  router.query("GET /months/:month", show_report)
  router.query("GET /months/:month/lines", list_lines)

  // These aren't paged, and nothing limits the number of classes or departments.
  router.with(http.Options { cpu: 3s }, group => {
    group.query("GET /months/:month/journal", show_journal)
    group.query("GET /rollforward", show_rollforward)
  })

  // A close visits every asset, and a batch of long histories needs more than the usual CPU time.
  router.with(http.Options { time_limit: 30m, cpu: 3s }, group => {
    group.write("POST /months/:month/close", close)
  })
}

data ClosedMonth is Json, Row { month: YearMonth, closed_by: Int, closed_at: Moment }
data Report is Json { closed: Flat<ClosedMonth>, summary: Flat<Summary> }

fn list_months(_: Accountant, edit tx: Tx, paging: Paging) -> Page<ClosedMonth> {
  tx.page<ClosedMonth>(access.closed_months(), "month desc", paging.page())
}

// No entry is older, and a first close with a mistyped year couldn't be taken back.
type MonthToClose = YearMonth where it.year >= 1900

// Unlike every other write, this isn't serializable, since a long transaction that reads every
// entry would keep losing to the short ones. So it can't be a `change`, and handles its own key.
fn close(
  admitted: Writing<Controller>,
  request: http.Request,
  month: MonthToClose,
  _: NoFields,
) -> Created<Report> {
  controller = admitted.caller
  key = key_of(controller, request, month)
  db.read_committed(tx => {
    outcome = tx.once(key, same => {
      closing.close(edit same, controller, month)
      month
    })

    match outcome {
      :first(_) | :repeat(_) => {}
      :different => fail error.conflict("That key was for another request.", code: "key_reused")
      :running => fail repeats.still_running()
    }

    closed = report(edit tx, controller.reader(), month)
    if outcome is :first(_) { controller.hold_token_in_close(edit tx) }
    Created(closed)
  }) catch error.Error { status: 404, .. } {
    fail access.token_has_ended()
  }
}

fn key_of(controller: Controller, request: http.Request, month: YearMonth) -> repeats.Key? {
  text = try request.header("idempotency-key")
  if text.is_empty() {
    fail error.bad_request("The idempotency-key is empty.", code: "odd_key")
  }

  repeats.key(request, whose: "{controller.id}", text, compared: month)
}

fn show_report(accountant: Accountant, edit tx: Tx, month: YearMonth) -> Report {
  report(edit tx, accountant.reader(), month)
}

fn report(edit tx: Tx, reader: Reader, month: YearMonth) -> Report {
  closed = closed_month(edit tx, month)
  summary = books.summary(
    edit tx,
    reader.closed_lines().where("month = {month}"),
    reader.closed_shares().where("month = {month}"),
  )
  Report { closed: Flat(closed), summary: Flat(summary) }
}

fn closed_month(edit tx: Tx, month: YearMonth) -> ClosedMonth {
  tx.one<ClosedMonth>("select * from {access.closed_months()} where month = {month}")
    else fail error.not_found("That month hasn't been closed.")
}

data Filter is http.Query { only_late: Bool = false, class_id: Int? = none }
data LineKey is Row { asset_id: Int }
data ReportLine is Json { asset_id: Int, class_id: Int?, line: Flat<Line> }

fn list_lines(
  accountant: Accountant,
  edit tx: Tx,
  month: YearMonth,
  filter: Filter,
  paging: Paging,
) -> Page<ReportLine> {
  _ = closed_month(edit tx, month)
  shares = accountant.reader().closed_shares().where("month = {month}")
  var lines = accountant.reader().closed_lines().where("month = {month}")
  if filter.class_id is some(class_id) { lines = lines.where("class_id = {class_id}") }
  if filter.only_late {
    // A late transfer shows only in the shares, and a late disposal may move no money. Nor may a
    // line that takes back or changes one, which follows a line that has a date, and so opens at 0.
    lines = lines.where("""
      catch_up_purchases <> 0 or catch_up_improvements <> 0 or catch_up_expense <> 0
        or catch_up_disposals <> 0 or catch_up_proceeds <> 0 or disposed_on < {month.first_day()}
        or exists (
          select 1 from {shares}
          where closed_share.asset_id = closed_line.asset_id and closed_share.catch_up <> 0)
        or (opening = 0 and (
          select earlier.disposed_on is not null from {accountant.reader().closed_lines()} earlier
          where earlier.asset_id = closed_line.asset_id and earlier.month < closed_line.month
          order by earlier.month desc limit 1))
      """)
  }

  page = tx.page<LineKey>(lines, "asset_id", paging.page())
  ids = page.items.map(key => key.asset_id)
  found =
    books.load(edit tx, lines.where("asset_id = any({ids})"), shares.where("asset_id = any({ids})"))
  Page {
    items: found.map(each => ReportLine {
      asset_id: each.asset_id,
      class_id: each.class_id,
      line: Flat(each.line),
    }),
    next: page.next,
  }
}

fn show_journal(accountant: Accountant, edit tx: Tx, month: YearMonth) -> Journal {
  _ = closed_month(edit tx, month)
  movements = books.movements(edit tx, accountant.closed_movements().where("month = {month}"))
  ids = movements.filter_map((class_id, _) => class_id)
  codes = books.codes(
    edit tx,
    accountant.closed_codes().where("month = {month} and class_id = any({ids})"),
  )
  charges = books.charges(
    edit tx,
    accountant.reader().closed_lines().where("month = {month}"),
    accountant.reader().closed_shares().where("month = {month}"),
  )

  postings.journal_of(movements.map((class_id, moved) => ClassMonth {
    class_id,
    codes: class_id.map(id => codes[id]),
    moved,
    charges: charges.get(class_id) else Charges(),
  }))
}

data Period is http.Query { from: YearMonth, to: YearMonth }

fn show_rollforward(accountant: Accountant, edit tx: Tx, period: Period) -> RollForward {
  Period { from, to } = period
  if from > to {
    fail error.bad_request("The period can't end before it begins.")
  }

  // Months close in order, so those between these are closed too.
  for month in [from, to] { _ = closed_month(edit tx, month) }
  stored = accountant.closed_movements()
  earlier = books.movements(edit tx, stored.where("month < {from}"))
  during = books.movements(edit tx, stored.where("month between {from} and {to}"))

  // Ids count from 1.
  ids = Set.of(earlier.keys() + during.keys()).keys().sorted_by(id => id else 0)
  rollforward.of(ids.map(class_id => ClassPeriod {
    class_id,
    earlier: earlier.get(class_id) else Movement {},
    during: during.get(class_id) else Movement {},
  }))
}
