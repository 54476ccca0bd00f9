// Closing a month, which stores every asset's line and every class's movement in one transaction.
//
// That runs at read committed, and other writes go on beside it. So it reads only what can't change
// under it: the entries and classes that were counted as it began, and the closed months, which it
// has locked.
import error
import sql { Row }
import tasks
import time { YearMonth }
import server/db { Tx }
import server/row
import ./access { Controller }
import ./balances { Movements }
import ./books { AssetLine, Booked }
import ./entry_store
import ./schedule

// How many assets are worked out between two statements. The database ends a transaction that's
// idle for 3 s, and this many of the longest histories take about half a second.
const batch_size = 25

// The close that's running holds this advisory lock, which all copies of the server share. Any
// number would do.
const close_lock = 20_270_106

type Refusal = close_running | already_closed | out_of_order | not_ended | nothing_to_close

fn refusal(month: YearMonth, first_open: YearMonth?, this_month: YearMonth) -> Refusal? {
  claim (result is none) == (month < this_month and (first_open is none or first_open == month))

  if first_open is some(next) {
    if month < next { return :already_closed }
    if month > next { return :out_of_order }
  }

  if month >= this_month { :not_ended } else { none }
}

pub fn close(edit tx: Tx, controller: Controller, month: YearMonth) {
  // Waiting for it would hold one of the connections that entries need.
  has_lock = row.required(tx.execute_one<Bool>("select pg_try_advisory_xact_lock({close_lock})"))
  if not has_lock { fail conflict(:close_running) }

  this_month = time.date(row.required(tx.one<Moment>("select now()"))).year_month()
  first_open = books.first_open_month(edit tx)
  if refusal(month, first_open, this_month) is some(why) { fail conflict(why) }

  // This has the database count the entries that stand at this moment.
  _ = tx.execute_and_count(
    "insert into {controller.closed_months()} (month, closed_by) values ({month}, {controller.id})"
  ) catch e {
    fail as_server_fault(e)
  }

  if first_open is none and not counts_purchase_by(edit tx, controller, month) {
    fail conflict(:nothing_to_close)
  }

  store_lines(edit tx, controller, month) catch e { fail as_server_fault(e) }
}

fn conflict(why: Refusal) -> error.Error {
  reason: error.Sentence = match why {
    :close_running => "Another close is running."
    :already_closed => "That month, or a later one, has already been closed."
    :out_of_order => "An earlier month has to be closed first."
    :not_ended => "That month hasn't ended."
    :nothing_to_close => "The first close needs a purchase that's dated in or before its month."
  }

  error.conflict(reason, code: "{why}")
}

// The month was all that the controller gave, so they're not to blame for what the database
// refuses.
fn as_server_fault(take e: error.Error) -> error.Error {
  if e.status < 500 { error.other("a close was refused: {e.detail()}") } else { e }
}

fn counts_purchase_by(edit tx: Tx, controller: Controller, month: YearMonth) -> Bool {
  purchases = controller.counted_entries().where("kind = 'purchase' and date <= {month.last_day()}")
  tx.one<Int>("select id from {purchases} limit 1") is not none
}

fn store_lines(edit tx: Tx, controller: Controller, month: YearMonth) {
  var done_through = 0, moved = Movements()
  loop {
    ids = tx.all<Int>("""
      select id from {controller.reader().assets()} where id > {done_through}
      order by id limit {batch_size}
      """)
    last = ids.last() else break
    close_batch(edit tx, controller, month, ids, edit moved)
    done_through = last
  }

  books.save_movements(edit tx, controller, month, moved)
}

data CountedClass is Row { asset_id: Int, class_id: Int }

// `ids` is in order, and has every asset between its first and its last.
fn close_batch(
  edit tx: Tx,
  controller: Controller,
  month: YearMonth,
  ids: [Int],
  edit moved: Movements,
) {
  require not ids.is_empty()

  (first, last, reader) = (ids[0], ids[ids.size - 1], controller.reader())
  histories = entry_store.histories(
    edit tx,
    controller.counted_entries().where("asset_id between {first} and {last}"),
  )
  booked = books.booked(
    edit tx,
    reader.closed_lines().where("asset_id between {first} and {last}"),
    reader.closed_shares().where("asset_id between {first} and {last}"),
    reader.undated_disposals().where("asset_id between {first} and {last}"),
  )
  classes = tx.all<CountedClass>(
    "select * from {controller.counted_classes()} where asset_id between {first} and {last}"
  )

  var lines = List<AssetLine>()
  for asset_id in ids {
    so_far = booked.get(asset_id) else Booked {}
    line = schedule.first_open_line(histories.get(asset_id), month, so_far.totals)
    if line.is_blank(so_far.shown_disposal) { continue }

    class_id = classes.first_where(each => each.asset_id == asset_id)?.class_id
    was_disposed = so_far.shown_disposal is not none
    balances.add_line(edit moved, line, was_disposed, so_far.class_id, class_id)
    lines.push(AssetLine { asset_id, class_id, line })
  }

  books.save(edit tx, controller, lines)
}
