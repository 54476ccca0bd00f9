import server/scenarios
import ./testing/office { add_department, admin, with_server }

with scenarios

test "a manager has a department, and nobody else does" {
  with_server(() => {
    expect add_department("Lab") == 1
    for body in [
      `{"name":"a","role":"manager"}`,
      `{"name":"a","role":"manager","department_id":2}`,
      `{"name":"a","role":"controller","department_id":1}`,
    ] {
      expect admin().post("/accounts", body).status() == 400
    }

    _ = office.add_account("max", "manager", 1)
    expect admin().get("/accounts").json_at("items.1")
      == `{"id":2,"name":"max","role":"manager","department_id":1}`
  })
}
