// The classes of equipment, and the general ledger's accounts for each.
import error
import json { Json }
import sql { Row }
import server/db { Page, Tx }
import server/http { Created, SignedIn }
import server/row
import server/row_ids { Id }
import server/verbs { Verbs }
import ./access { Bearer, Classes, Controller }
import ./names { Name }
import ./paging { Paging }
import ./postings { Codes }
import ./writes

pub fn add_routes(edit router: http.Router<Bearer>) {
  router.read("GET /classes", list_classes)
  writes.add(edit router, "POST /classes", add_class)
  writes.add(edit router, "PUT /classes/:id", correct_class)
}

data NewClass is Json { name: Name, accounts: Codes }
data Class is Json, Row { id: Id<Classes>, name: Text, accounts: Codes }
Class is row_ids.Searchable { skip accounts }  // They're in the class's own row.

fn add_class(controller: Controller, edit tx: Tx, new: NewClass) -> Created<Class> {
  Codes { cost, accumulated, expense, clearing, gain } = new.accounts
  added = tx.execute_one<Class>("""
    insert into {controller.classes()} (name, cost, accumulated, expense, clearing, gain)
    values ({new.name}, {cost}, {accumulated}, {expense}, {clearing}, {gain})
    on conflict (name) do nothing returning *
    """)
  Created(added else fail name_is_taken())
}

// The closed months have their own copies of the codes, so this first shows in the next close.
fn correct_class(
  controller: Controller,
  edit tx: Tx,
  id: Int,
  body: http.Later<NewClass>,
) -> Class {
  classes = controller.classes()
  _ = error.found(tx.find<Class>(classes, id))
  NewClass { name, accounts } = body.read()
  Codes { cost, accumulated, expense, clearing, gain } = accounts

  // Looking for the name first would miss a class that's being added at the same time.
  corrected = tx.execute_one<Class>("""
    update {classes} set name = {name}, cost = {cost}, accumulated = {accumulated},
      expense = {expense}, clearing = {clearing}, gain = {gain}
    where id = {id} returning *
    """) catch e {
    fail if e.cause is :duplicate(_) { name_is_taken() } else { e }
  }

  row.required(corrected)
}

fn name_is_taken() -> error.Error { error.conflict("A class has that name.", code: "name_taken") }

fn list_classes(_: SignedIn<Bearer>, paging: Paging) -> Page<Class> {
  db.page<Class>(access.classes(), "id", paging.page())
}

// Refuses a request whose class_id names no class.
pub fn check_exists(edit tx: Tx, id: Int) {
  _ = error.check_field("class_id", tx.find<Class>(access.classes(), id), "isn't a class")
}
