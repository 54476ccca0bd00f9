import tasks
import server/scenarios
import ./testing/bodies { machines, plant }
import ./testing/office { with_office }

with scenarios

test "a class needs a name of its own, and may share its codes" {
  with_office(staff => {
    added = staff.controller.post("/classes", machines)
    expect added.status() == 201 and added.body == `{"id":1,` + machines[1..]
    expect staff.controller.post("/classes", machines.replace("Machines", "Vans")).status() == 201

    again = staff.controller.post("/classes", machines)
    expect again.status() == 409 and again.text_at("code") == "name_taken"
    listed = staff.lab.get("/classes")
    expect listed.int_at("items.size") == 2 and listed.json_at("items.0") == added.body
  })
}

test "a class needs all five codes, which are limited as its name is" {
  with_office(staff => {
    for good in [`"Machines"`, `"1500"`, `"1590"`, `"6100"`, `"2100"`, `"7100"`] {
      too_long = "\"{"𝄞".repeat(201)}\""
      for bad in [`""`, `" "`, `"a\u0000"`, "null", "1500", too_long[..]] {
        expect staff.controller.post("/classes", machines.replace(good, bad)).status() == 400
      }
    }

    expect staff.controller.post("/classes", machines.replace(`,"gain":"7100"`, "")).status() == 400
    expect staff.controller.post("/classes", `{"name":"Machines"}`).status() == 400
    longest = machines.replace("1500", "𝄞".repeat(200))
    expect staff.controller.post("/classes", longest).status() == 201
  })
}

test "of two classes with one name that are sent at once, only one is added" {
  with_office(staff => {
    replies = simulate(only: [], () => {
      tasks.map_index(2, _ => staff.controller.post("/classes", machines))
    })

    expect replies.map(reply => reply.status()).sorted() == [201, 409]
  })
}

test "a correction changes only its own class, which may keep its name or take one that's free" {
  with_office(staff => {
    staff.add_classes()
    computers = staff.lab.get("/classes").json_at("items.1")
    for _ in 0..2 { staff.correct_class(1, plant) }
    listed = staff.lab.get("/classes")
    expect listed.json_at("items") == `[{"id":1,` + "{plant[1..]},{computers}]"

    staff.correct_class(2, plant.replace("Plant", "Machines"))
    staff.correct_class(2, plant.replace("Plant", "plant"))
  })
}

test "a refused correction changes nothing, and an unknown class gets 404 whatever its name" {
  with_office(staff => {
    staff.add_classes()
    cora = staff.controller
    before = cora.get("/classes").body

    taken = cora.put("/classes/2", machines)
    expect taken.status() == 409 and taken.text_at("code") == "name_taken"
    for name in ["Machines", "Vans", " "] {
      expect cora.put("/classes/99", plant.replace("Plant", name)).status() == 404
    }

    too_long = "\"{"𝄞".repeat(201)}\""
    for good in [`"Plant"`, `"1510"`, `"1595"`, `"6110"`, `"2110"`, `"7110"`] {
      for bad in [`""`, `" "`, `"a\u0000"`, "null", "1500", too_long[..]] {
        expect cora.put("/classes/1", plant.replace(good, bad)).status() == 400
      }
    }

    for missing in [`"name":"Plant",`, `,"gain":"7110"`] {
      expect cora.put("/classes/1", plant.replace(missing, "")).status() == 400
    }

    expect cora.get("/classes").body == before
    staff.correct_class(1, plant.replace("Plant", "𝄞".repeat(200)).replace("1510", "𝄞".repeat(200)))
  })
}

test "a correction that's retried under its key doesn't undo a later one" {
  with_office(staff => {
    staff.add_classes()
    keyed = staff.controller.with_header("idempotency-key", "correction")
    first = keyed.put("/classes/1", plant)
    staff.correct_class(1, machines)
    again = keyed.put("/classes/1", plant)
    expect (again.status(), again.body) == (200, first.body)
    expect keyed.put("/classes/1", machines).text_at("code") == "key_reused"
    expect staff.controller.get("/classes").text_at("items.0.name") == "Machines"
  })
}

test "of a correction and another write that want one name at once, only one gets it" {
  with_office(staff => {
    staff.add_classes()
    (method, path) = each(("PUT", "/classes/2"), ("POST", "/classes"))
    (first, second) = simulate(only: [], () => {
      tasks.all(
        () => staff.controller.put("/classes/1", plant),
        () => staff.controller.call(method, path, plant),
      )
    })

    (won, lost) = if first.status() == 200 { (first, second) } else { (second, first) }
    expect won.status() < 300 and lost.status() == 409 and lost.text_at("code") == "name_taken"
    expect staff.controller.get("/classes").body.count("Plant") == 1
  })
}

test "two corrections of one class at once leave all of one of them" {
  with_office(staff => {
    staff.add_classes()
    bodies = [plant, machines.replace("Machines", "Mills")]
    simulate(only: [], () => tasks.map(bodies, body => staff.correct_class(1, body)))
    now = staff.controller.get("/classes").json_at("items.0")
    expect bodies.any(body => now == `{"id":1,` + body[1..])
  })
}

test "two classes can't swap names at once" {
  with_office(staff => {
    staff.add_classes()
    before = staff.controller.get("/classes").body
    replies = simulate(only: [], () => {
      tasks.all(
        () => staff.controller.put("/classes/1", plant.replace("Plant", "Computers")),
        () => staff.controller.put("/classes/2", machines),
      )
    })

    expect replies.0.text_at("code") == "name_taken" and replies.1.text_at("code") == "name_taken"
    expect staff.controller.get("/classes").body == before
  })
}
