import server/scenarios
import ./testing/office { admin, with_server }

with scenarios

test "a department needs a name of its own" {
  with_server(() => {
    expect admin().post("/departments", `{"name":"Lab"}`).body == `{"id":1,"name":"Lab"}`
    expect admin().post("/departments", `{"name":"Lab"}`).text_at("code") == "name_taken"
    expect admin().post("/departments", `{"name":" "}`).status() == 400
    expect admin().get("/departments").int_at("items.size") == 1
  })
}
