// Closing a month, which stores every asset's line and every class's movement in one transaction.
//
// Unlike every other write, that isn't serializable, since a long transaction that reads every
// entry would keep losing to the short ones. It runs at read committed, and other writes go on
// beside it. So it reads only what can't change under it: the entries and classes that were counted
// as it began, and the closed months, which it has locked.
import error
import sql { Row }
import tasks
import time { YearMonth }
import server/db { Tx }
import server/http { Created }
import server/repeats
import server/row
import server/verbs { Verbs }
import ./access { Bearer, Controller }
import ./balances { Movements }
import ./books { AssetLine, Booked }
import ./entry_store
import ./reports { Report }
import ./schedule
import ./writes { NoFields, Writing }

pub fn add_routes(edit router: http.Router<Bearer>) {
  // A close visits every asset, and a batch of long histories needs more than the usual CPU time.
  router.with(http.Options { time_limit: 30m, cpu: 3s }, group => {
    group.write("POST /months/:month/close", close)
  })
}

// ## The request
// `writes.add` would make it serializable, so the close handles its own key and token.

// No entry is older, and a first close with a mistyped year couldn't be taken back.
type MonthToClose = YearMonth where it.year >= 1900

fn close(
  writing: Writing<Controller>,
  request: http.Request,
  month: MonthToClose,
  _: NoFields,
) -> Created<Report> {
  controller = writing.caller
  key = key_of(controller, request, month)
  db.read_committed(tx => {
    is_first = close_once(edit tx, controller, month, key)
    report = reports.of_month(edit tx, controller.reader(), month)
    if is_first { check_token_at_commit(edit tx, controller) }
    Created(report)
  }) catch e {
    fail if is_from_token_check(e) { access.token_has_ended() } else { e }
  }
}

fn key_of(controller: Controller, request: http.Request, month: YearMonth) -> repeats.Key? {
  text = try request.header("idempotency-key")
  if text.is_empty() {
    fail error.bad_request("The idempotency-key is empty.", code: "odd_key")
  }

  repeats.key(request, whose: "{controller.id}", text, compared: month)
}

// Returns false if an earlier request with this key has already closed the month.
fn close_once(edit tx: Tx, controller: Controller, month: MonthToClose, key: repeats.Key?) -> Bool {
  outcome = tx.once(key, same => {
    close_month(edit same, controller, month)
    month
  })

  match outcome {
    :first(_) => true
    :repeat(_) => false
    :different => fail error.conflict("That key was for another request.", code: "key_reused")
    :running => fail repeats.still_running()
  }
}

// At read committed, holding a token that has ended doesn't make the close start again. So an
// update that changes nothing goes with the commit, and fails it unless the account still has the
// token. Reading the account instead would keep it locked until this server had sent the commit.
fn check_token_at_commit(edit tx: Tx, controller: Controller) {
  writes.hold_token(edit tx, controller)
  tx.must_change("update {controller.own_account()} set token_hash = token_hash")
}

// `must_change` fails a commit with 404, and nothing else in a close can be missing.
fn is_from_token_check(e: error.Error) -> Bool { e.status == 404 }

// ## Whether the month may close

// The close that's running holds this advisory lock, which all copies of the server share. Any
// number would do.
const close_lock = 20_270_106

type Refusal = close_running | already_closed | out_of_order | not_ended | nothing_to_close

fn refusal(month: YearMonth, first_open: YearMonth?, this_month: YearMonth) -> Refusal? {
  claim (result is none) == (month < this_month and (first_open is none or first_open == month))

  if first_open is some(next) {
    if month < next { return :already_closed }
    if month > next { return :out_of_order }
  }

  if month >= this_month { :not_ended } else { none }
}

fn close_month(edit tx: Tx, controller: Controller, month: YearMonth) {
  // Waiting for it would hold one of the connections that entries need.
  has_lock = row.required(tx.execute_one<Bool>("select pg_try_advisory_xact_lock({close_lock})"))
  if not has_lock { fail conflict(:close_running) }

  this_month = time.date(row.required(tx.one<Moment>("select now()"))).year_month()
  first_open = books.first_open_month(edit tx)
  if refusal(month, first_open, this_month) is some(why) { fail conflict(why) }

  // This has the database count the entries that stand at this moment.
  _ = tx.execute_and_count(
    "insert into {controller.closed_months()} (month, closed_by) values ({month}, {controller.id})"
  ) catch e {
    fail as_server_fault(e)
  }

  if first_open is none and not counts_purchase_by(edit tx, controller, month) {
    fail conflict(:nothing_to_close)
  }

  store_lines(edit tx, controller, month) catch e { fail as_server_fault(e) }
}

fn conflict(why: Refusal) -> error.Error {
  reason: error.Sentence = match why {
    :close_running => "Another close is running."
    :already_closed => "That month, or a later one, has already been closed."
    :out_of_order => "An earlier month has to be closed first."
    :not_ended => "That month hasn't ended."
    :nothing_to_close => "The first close needs a purchase that's dated in or before its month."
  }

  error.conflict(reason, code: "{why}")
}

// The month was all that the controller gave, so they're not to blame for what the database
// refuses.
fn as_server_fault(take e: error.Error) -> error.Error {
  if e.status < 500 { error.other("a close was refused: {e.detail()}") } else { e }
}

fn counts_purchase_by(edit tx: Tx, controller: Controller, month: YearMonth) -> Bool {
  purchases = controller.counted_entries().where("kind = 'purchase' and date <= {month.last_day()}")
  tx.one<Int>("select id from {purchases} limit 1") is not none
}

// ## Storing its lines

// How many assets are worked out between two statements. The database ends a transaction that's
// idle for 3 s, and this many of the longest histories take about half a second.
pub const batch_size = 25

fn store_lines(edit tx: Tx, controller: Controller, month: YearMonth) {
  var done_through = 0, moved = Movements()
  loop {
    ids = tx.all<Int>("""
      select id from {controller.reader().assets()} where id > {done_through}
      order by id limit {batch_size}
      """)
    last = ids.last() else break
    close_batch(edit tx, controller, month, ids, edit moved)
    done_through = last
  }

  books.save_movements(edit tx, controller, month, moved)
}

data CountedClass is Row { asset_id: Int, class_id: Int }

// `ids` is in order, and has every asset between its first and its last.
fn close_batch(
  edit tx: Tx,
  controller: Controller,
  month: YearMonth,
  ids: [Int],
  edit moved: Movements,
) {
  require not ids.is_empty()

  (first, last, reader) = (ids[0], ids[ids.size - 1], controller.reader())
  histories = entry_store.histories(
    edit tx,
    controller.counted_entries().where("asset_id between {first} and {last}"),
  )
  booked = books.booked(
    edit tx,
    reader.closed_lines().where("asset_id between {first} and {last}"),
    reader.closed_shares().where("asset_id between {first} and {last}"),
    reader.undated_disposals().where("asset_id between {first} and {last}"),
  )
  classes = tx.all<CountedClass>(
    "select * from {controller.counted_classes()} where asset_id between {first} and {last}"
  )

  var lines = List<AssetLine>()
  for asset_id in ids {
    so_far = booked.get(asset_id) else Booked {}
    line = schedule.first_open_line(histories.get(asset_id), month, so_far.totals)
    if line.is_blank(so_far.shown_disposal) { continue }

    class_id = classes.first_where(each => each.asset_id == asset_id)?.class_id
    was_disposed = so_far.shown_disposal is not none
    balances.add_line(edit moved, line, was_disposed, so_far.class_id, class_id)
    lines.push(AssetLine { asset_id, class_id, line })
  }

  books.save(edit tx, controller, lines)
}
