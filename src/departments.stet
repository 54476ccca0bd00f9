// The departments that hold equipment and bear its expense.
import error
import json { Json }
import sql { Row }
import server/db { Page, Tx }
import server/http { Created, SignedIn }
import server/row_ids { Id }
import server/verbs { Verbs }
import ./access { Admin, Bearer, Departments }
import ./names { Name }
import ./paging { Paging }
import ./writes

pub fn add_routes(edit router: http.Router<Bearer>) {
  router.read("GET /departments", list_departments)
  writes.add(edit router, "POST /departments", add_department)
}

data NewDepartment is Json { name: Name }
data Department is Json, Row { id: Id<Departments>, name: Text }

fn add_department(admin: Admin, edit tx: Tx, new: NewDepartment) -> Created<Department> {
  added = tx.execute_one<Department>("""
    insert into {admin.departments()} (name) values ({new.name})
    on conflict (name) do nothing returning *
    """)
  Created(added else fail error.conflict("A department has that name.", code: "name_taken"))
}

fn list_departments(_: SignedIn<Bearer>, paging: Paging) -> Page<Department> {
  db.page<Department>(access.departments(), "id", paging.page())
}

// Refuses a request whose department_id names no department.
pub fn check_exists(edit tx: Tx, id: Int) {
  found = tx.find<Department>(access.departments(), id)
  _ = error.check_field("department_id", found, "isn't a department")
}
