// What bookkeepers enter about an asset, and how they correct it.
import error
import server/db { Page, Tx }
import server/http { Created }
import server/row
import server/verbs { Verbs }
import ./access { Bearer, Bookkeeper, Reader }
import ./assets
import ./departments
import ./entry_store { Saved }
import ./history { Disposal, Entry, Improvement, Purchase, Revision }
import ./paging { Paging }
import ./writes { NoFields }

pub fn add_routes(edit router: http.Router<Bearer>) {
  router.query("GET /assets/:id/entries", list_entries)
  writes.add(edit router, "POST /assets/:id/improvements", improve)
  writes.add(edit router, "POST /assets/:id/revisions", revise)
  writes.add(edit router, "POST /assets/:id/disposal", dispose)
  writes.add(edit router, "PUT /assets/:id/purchase", correct_purchase)
  writes.add(edit router, "POST /entries/:id/void", void)
}

fn list_entries(reader: Reader, edit tx: Tx, id: Int, paging: Paging) -> Page<Saved> {
  assets.check_exists(edit tx, reader.assets(), id)
  tx.page<Saved>(reader.entries().where("asset_id = {id}"), "id", paging.page())
}

fn improve(keeper: Bookkeeper, edit tx: Tx, id: Int, new: Improvement) -> Created<Saved> {
  Created(enter(keeper, edit tx, id, :improvement(new)))
}

fn revise(keeper: Bookkeeper, edit tx: Tx, id: Int, new: Revision) -> Created<Saved> {
  Created(enter(keeper, edit tx, id, :revision(new)))
}

fn dispose(keeper: Bookkeeper, edit tx: Tx, id: Int, new: Disposal) -> Created<Saved> {
  Created(enter(keeper, edit tx, id, :disposal(new)))
}

// Voids the purchase that stands, if there is one, and enters this one in its place.
fn correct_purchase(keeper: Bookkeeper, edit tx: Tx, id: Int, new: Purchase) -> Saved {
  departments.check_exists(edit tx, new.department_id)
  bought_for = tx.one<Int>("""
    select department_id from {keeper.entries()} where asset_id = {id} and kind = 'purchase'
    order by id desc limit 1
    """)

  // Changing it would hand the expense to a department that wasn't asked.
  if error.found(bought_for) != new.department_id {
    fail error.conflict("Only a transfer changes an asset's department.", code: "needs_transfer")
  }

  tx.execute("""
    update {keeper.entries()} set voided_by = {keeper.id}, voided_at = now()
    where asset_id = {id} and kind = 'purchase' and voided_at is null
    """)
  enter(keeper, edit tx, id, :purchase(new))
}

fn enter(keeper: Bookkeeper, edit tx: Tx, asset_id: Int, entry: Entry) -> Saved {
  assets.check_exists(edit tx, keeper.assets().read_only(), asset_id)
  entry_store.record(edit tx, keeper.entries(), keeper.id, asset_id, entry)
}

// The rest needn't be checked again, since entries that fit together still do with one fewer.
fn void(keeper: Bookkeeper, edit tx: Tx, id: Int, _: NoFields) -> Saved {
  entry = error.found(tx.find<Saved>(keeper.entries(), id))
  if entry.voided_at is not none {
    fail error.conflict("That entry has already been voided.", code: "already_void")
  }

  // Voiding one would hand its expense back to a department that wasn't asked.
  if entry.columns.value.kind is :transfer {
    fail error.conflict("A transfer is undone by a transfer back.", code: "transfer_is_final")
  }

  row.required(tx.execute_one<Saved>("""
    update {keeper.entries()} set voided_by = {keeper.id}, voided_at = now()
    where id = {id} returning *
    """))
}
