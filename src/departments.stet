// The departments that hold equipment and bear its expense.
import error
import json { Json }
import sql { Row }
import server/db { Page, Tx }
import server/http { Created, SignedIn, Staff }
import server/row_ids { Id }
import server/verbs { Verbs }
import ./access { Departments }
import ./inputs { Name, Paging }

pub fn add_routes(edit router: http.Router<Text>) {
  router.change("POST /departments", add_department)
}

data NewDepartment is Json { name: Name }
data Department is Json, Row { id: Id<Departments>, name: Text }

fn add_department(admin: Staff<Text>, edit tx: Tx, new: NewDepartment) -> Created<Department> {
  added = tx.execute_one<Department>("""
    insert into {access.departments_for_admin(admin)} (name) values ({new.name})
    on conflict (name) do nothing returning *
    """)
  Created(added else fail error.conflict("A department has that name.", code: "name_taken"))
}
