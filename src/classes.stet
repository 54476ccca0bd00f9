// The classes of equipment, and the general ledger's accounts for each. A class never changes.
import error
import json { Json }
import sql { Row }
import server/db { Page, Tx }
import server/http { Created, SignedIn }
import server/row_ids { Id }
import server/verbs { Verbs }
import ./access { Bearer, Classes, Controller }
import ./inputs { Name, Paging }

pub fn add_routes(edit router: http.Router<Bearer>) {
  router.read("GET /classes", list_classes)
  router.change("POST /classes", add_class)
}

pub data Codes is Json, Row {
  cost: Name,
  accumulated: Name,
  expense: Name,
  clearing: Name,
  gain: Name,
}

data NewClass is Json { name: Name, accounts: Codes }
data Class is Json, Row { id: Id<Classes>, name: Text, accounts: Codes }
Class is row_ids.Searchable { skip accounts }  // They're in the class's own row.

fn add_class(controller: Controller, edit tx: Tx, new: NewClass) -> Created<Class> {
  Codes { cost, accumulated, expense, clearing, gain } = new.accounts
  added = tx.execute_one<Class>("""
    insert into {controller.classes()} (name, cost, accumulated, expense, clearing, gain)
    values ({new.name}, {cost}, {accumulated}, {expense}, {clearing}, {gain})
    on conflict (name) do nothing returning *
    """)
  Created(added else fail error.conflict("A class has that name.", code: "name_taken"))
}

fn list_classes(_: SignedIn<Bearer>, paging: Paging) -> Page<Class> {
  db.page<Class>(access.classes(), "id", paging.page())
}

// Refuses a request whose class_id names no class.
pub fn check_exists(edit tx: Tx, id: Int) {
  _ = error.check_field("class_id", tx.find<Class>(access.classes(), id), "isn't a class")
}
