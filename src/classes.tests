import tasks
import server/scenarios
import ./office { machines, with_office }

with scenarios

test "a class needs a name of its own, and may share its codes" {
  with_office(staff => {
    added = staff.controller.post("/classes", machines)
    expect added.status() == 201 and added.body == `{"id":1,` + machines[1..]
    expect staff.controller.post("/classes", machines.replace("Machines", "Vans")).status() == 201

    again = staff.controller.post("/classes", machines)
    expect again.status() == 409 and again.text_at("code") == "name_taken"
    listed = staff.lab.get("/classes")
    expect listed.int_at("items.size") == 2 and listed.json_at("items.0") == added.body
  })
}

test "a class needs all five codes, which are limited as its name is" {
  with_office(staff => {
    for good in [`"Machines"`, `"1500"`, `"1590"`, `"6100"`, `"2100"`, `"7100"`] {
      too_long = "\"{"𝄞".repeat(201)}\""
      for bad in [`""`, `" "`, `"a\u0000"`, "null", "1500", too_long[..]] {
        expect staff.controller.post("/classes", machines.replace(good, bad)).status() == 400
      }
    }

    expect staff.controller.post("/classes", machines.replace(`,"gain":"7100"`, "")).status() == 400
    expect staff.controller.post("/classes", `{"name":"Machines"}`).status() == 400
    longest = machines.replace("1500", "𝄞".repeat(200))
    expect staff.controller.post("/classes", longest).status() == 201
  })
}

test "of two classes with one name that are sent at once, only one is added" {
  with_office(staff => {
    replies = simulate(only: [], () => {
      tasks.map_index(2, _ => staff.controller.post("/classes", machines))
    })

    expect replies.map(reply => reply.status()).sorted() == [201, 409]
  })
}

test "the database refuses any change to a class" {
  with_office(staff => {
    expect staff.controller.post("/classes", machines).status() == 201
    expect office.refusal_of("update asset_class set cost = '1501'").contains("class_is_final")
    expect office.refusal_of("delete from asset_class").contains("class_is_kept")
  })
}
