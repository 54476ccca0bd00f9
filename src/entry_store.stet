// The stored entries. An entry is never edited or deleted, only voided.
//
// Nothing here looks at which months are closed. An entry that's late is saved like any other, and
// the next close finds the difference that it makes.
import error
import format
import json { Json }
import sql { Row }
import time { Date }
import server/db { Tx }
import server/row
import ./access { Entries }
import ./history { Disposal, Entry, History, Improvement, Purchase, Refusal, Revision, Transfer }
import ./money { Money }

pub type Kind = purchase | improvement | revision | transfer | disposal
pub Kind is Row

// An Entry as a row. A constraint says which columns each kind has.
pub data Columns is Json, Row {
  asset_id: Int,
  kind: Kind,
  date: Date,
  cost: Money? = none,
  scrap_value: Money? = none,
  life_months: Int? = none,
  department_id: Int? = none,
  amount: Money? = none,
  proceeds: Money? = none,
}

pub data Saved is Json, Row {
  id: Int,
  columns: format.Flat<Columns>,
  entered_by: Int,
  entered_at: Moment,
  voided_by: Int?,
  voided_at: Moment?,
}

// Saves an entry, or fails if it doesn't fit with the asset's others. The caller mustn't catch
// that, since it's the rollback that takes the entry out again.
pub fn record(
  edit tx: Tx,
  entries: sql.Writable<Entries, sql.Everyone>,
  author_id: Int,
  asset_id: Int,
  entry: Entry,
) -> Saved {
  new = columns_of(asset_id, entry)
  saved = row.required(tx.execute_one<Saved>("""
    insert into {entries}
      (asset_id, kind, date, cost, scrap_value, life_months, department_id, amount, proceeds,
        entered_by)
    values ({asset_id}, {new.kind}, {new.date}, {new.cost}, {new.scrap_value}, {new.life_months},
      {new.department_id}, {new.amount}, {new.proceeds}, {author_id})
    returning *
    """))

  standing = in_order(edit tx, standing_for(entries.read_only(), asset_id))
  asset = History.of(standing.map(columns => columns.entry())) catch why { fail refusal(why) }
  if asset is none { fail purchase_is_void() }
  saved
}

// The history of each asset that these entries leave on the books, by its id. All of them count, so
// the caller has to leave out those that are void.
pub fn histories(edit tx: Tx, entries: sql.Rows<Entries>) -> Map<Int, History> {
  var by_asset = Map<Int, List<Entry>>()
  for columns in in_order(edit tx, entries) {
    by_asset.get_or_insert(columns.asset_id, []).push(columns.entry())
  }

  var found = Map<Int, History>()
  for asset_id, standing in by_asset {
    asset = History.of(standing) catch _ { panic("entries are checked as they're saved") }
    if asset is some(owned) { found[asset_id] = owned }
  }

  found
}

pub fn history_of(edit tx: Tx, entries: sql.Rows<Entries>, asset_id: Int) -> History? {
  histories(edit tx, standing_for(entries, asset_id)).get(asset_id)
}

pub fn purchase_is_void() -> error.Error {
  error.conflict("The asset's purchase has been voided.", code: "purchase_void")
}

pub fn refusal(why: Refusal) -> error.Error {
  reason: error.Sentence = match why {
    :scrap_above_cost => "The scrap value can't be more than the cost."
    :before_purchase => "That would leave an entry dated before the purchase."
    :after_disposal => "That would leave an entry dated after the disposal."
    :already_disposed => "The asset has already been disposed of."
    :cost_too_large => "The cost and improvements together would pass 9999999999.99."
    :too_many_entries => "The asset has 1000 entries of that kind."
  }

  error.new(if why is :scrap_above_cost { 400 } else { 409 }, reason, code: "{why}")
}

fn standing_for(entries: sql.Rows<Entries>, asset_id: Int) -> sql.Rows<Entries> {
  entries.where("asset_id = {asset_id} and voided_at is null")
}

fn in_order(edit tx: Tx, entries: sql.Rows<Entries>) -> List<Columns> {
  tx.all<Columns>("select * from {entries} order by asset_id, id")
}

fn columns_of(asset_id: Int, entry: Entry) -> Columns {
  claim result.entry() == entry

  match entry {
    :purchase(Purchase { date, cost, scrap_value, life_months, department_id }) => Columns {
      asset_id,
      kind: :purchase,
      date,
      cost,
      scrap_value,
      life_months,
      department_id,
    }
    :improvement(Improvement { date, amount }) => Columns {
      asset_id,
      kind: :improvement,
      date,
      amount,
    }
    :revision(Revision { date, life_months }) => Columns {
      asset_id,
      kind: :revision,
      date,
      life_months,
    }
    :transfer(Transfer { date, department_id }) => Columns {
      asset_id,
      kind: :transfer,
      date,
      department_id,
    }
    :disposal(Disposal { date, proceeds }) => Columns { asset_id, kind: :disposal, date, proceeds }
  }
}

fn Columns.entry(self) -> Entry {
  date = @date
  match @kind {
    :purchase => :purchase(Purchase {
      date,
      cost: filled(@cost),
      scrap_value: filled(@scrap_value),
      life_months: filled(@life_months),
      department_id: filled(@department_id),
    })
    :improvement => :improvement(Improvement { date, amount: filled(@amount) })
    :revision => :revision(Revision { date, life_months: filled(@life_months) })
    :transfer => :transfer(Transfer { date, department_id: filled(@department_id) })
    :disposal => :disposal(Disposal { date, proceeds: filled(@proceeds) })
  }
}

fn filled<T: Plain>(column: T?) -> T { column else panic("an entry has the columns of its kind") }
