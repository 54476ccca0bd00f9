// A bookkeeper asks for a transfer, and a manager of the receiving department confirms or rejects
// it. Only confirming makes an entry, so until then it has no effect on any figure.
import error
import json { Json }
import sql { Row }
import time { Date }
import server/db { Page, Tx }
import server/http { Created }
import server/row
import server/verbs { Verbs }
import ./access { Bearer, Bookkeeper, Manager, Reader, Transfers }
import ./assets
import ./departments
import ./entry_store
import ./history { Transfer }
import ./paging { Paging }
import ./writes { NoFields }

pub fn add_routes(edit router: http.Router<Bearer>) {
  router.query("GET /transfers", list_transfers)
  writes.add(edit router, "POST /assets/:id/transfers", ask)
  writes.add(edit router, "POST /transfers/:id/confirm", confirm)
  writes.add(edit router, "POST /transfers/:id/reject", reject)
  writes.add(edit router, "POST /transfers/:id/cancel", cancel)
}

type Status = pending | confirmed | rejected | canceled
Status is Row

data Request is Json, Row {
  id: Int,
  asset_id: Int,
  date: Date,
  department_id: Int,
  status: Status,
  asked_by: Int,
  decided_by: Int?,
}

data Filter is http.Query { status: Status? = none, department_id: Int? = none }

fn list_transfers(reader: Reader, edit tx: Tx, filter: Filter, paging: Paging) -> Page<Request> {
  var rows = reader.transfers()
  if filter.status is some(status) { rows = rows.where("status = {status}") }
  if filter.department_id is some(id) { rows = rows.where("department_id = {id}") }
  tx.page<Request>(rows, "id", paging.page())
}

fn ask(keeper: Bookkeeper, edit tx: Tx, id: Int, new: Transfer) -> Created<Request> {
  assets.check_exists(edit tx, keeper.assets().read_only(), id)
  departments.check_exists(edit tx, new.department_id)
  check_date(edit tx, keeper.entries().read_only(), id, new.date)
  Created(row.required(tx.execute_one<Request>("""
    insert into {keeper.transfers()} (asset_id, date, department_id, asked_by)
    values ({id}, {new.date}, {new.department_id}, {keeper.id}) returning *
    """)))
}

fn confirm(manager: Manager, edit tx: Tx, id: Int, _: NoFields) -> Request {
  request = decide(edit tx, manager.transfers(), id, :confirmed, manager.id)
  entries = manager.entries_of(request.asset_id)

  // The asset may have been disposed of, or its purchase corrected, since this was asked for.
  check_date(edit tx, entries.read_only(), request.asset_id, request.date)
  transfer = Transfer { date: request.date, department_id: request.department_id }
  _ = entry_store.record(edit tx, entries, manager.id, request.asset_id, :transfer(transfer))
  request
}

fn reject(manager: Manager, edit tx: Tx, id: Int, _: NoFields) -> Request {
  decide(edit tx, manager.transfers(), id, :rejected, manager.id)
}

fn cancel(keeper: Bookkeeper, edit tx: Tx, id: Int, _: NoFields) -> Request {
  decide(edit tx, keeper.transfers(), id, :canceled, keeper.id)
}

fn decide(
  edit tx: Tx,
  requests: sql.Writable<Transfers, sql.Everyone>,
  id: Int,
  status: Status,
  account_id: Int,
) -> Request {
  request = error.found(tx.find<Request>(requests, id))
  if request.status is not :pending {
    fail error.conflict("That transfer has already been {request.status}.", code: "not_pending")
  }

  decided = Request { ..request, status, decided_by: account_id }
  tx.save(requests, request, decided)
  decided
}

fn check_date(edit tx: Tx, entries: sql.Rows<access.Entries>, asset_id: Int, date: Date) {
  asset =
    entry_store.history_of(edit tx, entries, asset_id) else fail entry_store.purchase_is_void()
  asset.check_date(date) catch why { fail entry_store.refusal(why) }
}
