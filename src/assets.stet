// The register's assets. Entering a purchase adds one.
import error
import json { Json }
import sql { Row }
import server/db { Page, Tx }
import server/http { Created }
import server/row_ids { Id }
import server/verbs { Verbs }
import ./access { Assets, Bearer, Bookkeeper, Reader }
import ./books { Booked }
import ./classes
import ./departments
import ./entry_store
import ./history { Purchase }
import ./names { Name }
import ./paging { Paging }
import ./schedule { Line }
import ./writes

pub fn add_routes(edit router: http.Router<Bearer>) {
  router.query("GET /assets", list_assets)
  writes.add(edit router, "POST /assets", add_asset)
  router.query("GET /assets/:id", show_asset)
  writes.add(edit router, "PUT /assets/:id", relabel)
  writes.add(edit router, "PUT /assets/:id/class", reclassify)
  router.query("GET /assets/:id/schedule", show_schedule)
}

data NewAsset is Json { tag: Name, name: Name, purchase: Purchase, class_id: Int? = none }
data Label is Json { tag: Name, name: Name }
data ChosenClass is Json { class_id: Int }
data Asset is Json, Row { id: Id<Assets>, tag: Text, name: Text, class_id: Int? }
data Filter is http.Query { tag: Text? = none }

fn list_assets(reader: Reader, edit tx: Tx, filter: Filter, paging: Paging) -> Page<Asset> {
  var rows = reader.assets()
  if filter.tag is some(tag) { rows = rows.where("tag = {tag}") }
  tx.page<Asset>(rows, "id", paging.page())
}

fn show_asset(reader: Reader, edit tx: Tx, id: Int) -> Asset {
  error.found(tx.find<Asset>(reader.assets(), id))
}

fn add_asset(keeper: Bookkeeper, edit tx: Tx, new: NewAsset) -> Created<Asset> {
  departments.check_exists(edit tx, new.purchase.department_id)
  if new.class_id is some(class_id) { classes.check_exists(edit tx, class_id) }
  added = tx.execute_one<Asset>("""
    insert into {keeper.assets()} (tag, name, class_id)
    values ({new.tag}, {new.name}, {new.class_id})
    on conflict (tag) do nothing returning *
    """)
  asset = added else fail tag_is_taken()
  _ = entry_store.record(
    edit tx,
    keeper.entries(),
    keeper.id,
    asset.id.value,
    :purchase(new.purchase),
  )
  Created(asset)
}

fn relabel(keeper: Bookkeeper, edit tx: Tx, id: Int, label: Label) -> Asset {
  other = tx.one<Int>("select id from {keeper.assets()} where tag = {label.tag} and id <> {id}")
  if other is not none { fail tag_is_taken() }

  // That misses an asset that's being added at the same time.
  relabeled = tx.execute_one<Asset>("""
    update {keeper.assets()} set tag = {label.tag}, name = {label.name} where id = {id} returning *
    """) catch e {
    fail if e.cause is :duplicate(_) { tag_is_taken() } else { e }
  }

  error.found(relabeled)
}

// Nothing here looks at which months are closed. The next close finds that the class has changed.
fn reclassify(keeper: Bookkeeper, edit tx: Tx, id: Int, chosen: ChosenClass) -> Asset {
  classes.check_exists(edit tx, chosen.class_id)
  error.found(tx.execute_one<Asset>("""
    update {keeper.assets()} set class_id = {chosen.class_id} where id = {id} returning *
    """))
}

fn tag_is_taken() -> error.Error { error.conflict("An asset has that tag.", code: "tag_taken") }

data Schedule is Json { closed: List<Line>, open: List<Line> }

fn show_schedule(reader: Reader, edit tx: Tx, id: Int) -> Schedule {
  check_exists(edit tx, reader.assets(), id)
  lines = reader.closed_lines().where("asset_id = {id}")
  shares = reader.closed_shares().where("asset_id = {id}")
  undated = reader.undated_disposals().where("asset_id = {id}")
  booked = books.booked(edit tx, lines, shares, undated).get(id) else Booked {}
  asset = entry_store.history_of(edit tx, reader.entries(), id)
  var open = schedule.open_lines(asset, books.first_open_month(edit tx), booked.totals)
  if open.first() is some(first) and first.is_blank(booked.shown_disposal) { _ = open.remove(0) }
  Schedule { closed: books.load(edit tx, lines, shares).map(each => each.line), open }
}

// Fails with 404 unless the asset is among these.
pub fn check_exists(edit tx: Tx, assets: sql.Rows<Assets>, id: Int) {
  _ = error.found(tx.find<Asset>(assets, id))
}
