// What has to hold of every write. tokens.tests has those whose tokens end.
import server/scenarios { BodyType, Call, anonymous }
import server/test_db
import ./testing/bodies { plant, press }
import ./testing/holds { Stage, send_during }
import ./testing/office { Staff, admin, with_office, with_press }
import ./testing/sample_writes { every_write }

with scenarios

// ## Bodies and queries

const queries: [Str] = ["dry_run=true", "dry_run", "dry_run=", "=", "&", "limit=1", "%zz"]

// Each says more than `body` does, or isn't an object.
fn with_extras(body: Str) -> List<Text> {
  whole = if body.is_empty() { `{}` } else { body }
  var found: List<Text> = [" ", `{`, "null", "[]", "0", `""`, "dry_run=true", whole + `{}`]
  for at, byte in whole.bytes {
    if byte != '{' { continue }

    (front, back) = (whole[..at + 1], whole[at + 1..])
    comma = if back == "}" { "" } else { "," }
    for value in ["true", "null"] { found.push(front + `"dry_run":` + value + comma + back) }
  }

  // A field that's sent twice would have one of its values ignored.
  if not body.is_empty() { found.push(body[..body.size - 1] + "," + body[1..]) }
  found
}

test "a write with a query, or with more in its body than it takes, is refused and changes nothing" {
  with_press(staff => {
    for (client, method, path, body) in every_write(staff, admin()) {
      before = test_db.read_rows()
      wrong_role = if client.name == "lee" { staff.controller } else { staff.lab }
      refused = queries.map(query => ("{path}?{query}", copy body))
        + with_extras(body).map(more => (copy path, more))
      for (target, sent) in refused {
        answers =
          [client, wrong_role, anonymous()].map(by => by.call(method, target, sent).status())
        expect (method, target, sent, answers) == (method, target, sent, [400, 403, 401])
      }

      expect test_db.read_rows() == before
      expect client.call(method, path, body).status() < 300
    }
  })
}

test "a write that takes no fields accepts an empty object, whatever its type is said to be" {
  with_press(staff => {
    (empty, body_type) =
      each((`{}`, BodyType.json), (" \{\n}\n", :json), (`{}`, :form), ("", :text))
    for (client, method, path, body) in every_write(staff, admin()) {
      reply = if body.is_empty() {
        client.call(method, path, empty, body_type)
      } else {
        client.call(method, path, body)
      }

      expect reply.status() < 300
    }
  })
}

test "a question mark with nothing after it isn't a query" {
  with_press(staff => expect staff.keeper.post("/entries/1/void?", "").status() == 200)
}

test "a key that's been used doesn't get a write's query past" {
  with_press(staff => {
    for at, (client, method, path, body) in every_write(staff, admin()) {
      keyed = client.with_header("idempotency-key", "write-{at}")
      expect keyed.call(method, path, body).status() < 300
      expect keyed.call(method, "{path}?dry_run=true", body).status() == 400
    }
  })
}

test "a read still ignores a query that it doesn't know" {
  with_press(staff => {
    for (client, path) in [(admin(), "/accounts"), (staff.keeper, "/assets")] {
      for method in ["GET", "HEAD"] {
        expect client.call(method, "{path}?dry_run=true", "").status() == 200
      }
    }
  })
}

// ## Dry runs and other extras, in January and February
// The mill is asset 1, and its purchase is entry 1.

fn try_dry_runs_of_a_close(staff: Staff) {
  (cora, path, dry_run) = (staff.controller, "/months/2026-01/close", `{"dry_run": true}`)
  expect cora.post(path, dry_run).status() == 400
  expect cora.post(path, `{`).status() == 400
  expect cora.post("{path}?dry_run=true", `{}`).status() == 400
  expect staff.keeper.post(path, dry_run).status() == 403
  expect cora.get("/months").int_at("items.size") == 0

  january = cora.post(path, "")
  expect january.status() == 201 and january.json_at("closing") == "1100.00"
}

fn try_to_confirm_for_another_date(staff: Staff) {
  asked = staff.keeper.post("/assets/1/transfers", `{"date":"2026-02-15","department_id":2}`)
  expect asked.status() == 201
  expect staff.lab.post("/transfers/1/confirm", `{"date": "2026-03-01"}`).status() == 400
  expect staff.lab.get("/transfers").text_at("items.0.status") == "pending"
  expect staff.lab.post("/transfers/1/confirm", `{}`).status() == 200
}

fn try_to_qualify_entries(staff: Staff) {
  improvement = `{"date":"2026-02-01","amount":110}`
  expect staff.keeper.post("/assets/1/improvements?dry_run=true", improvement).status() == 400
  expect staff.keeper.post("/entries/1/void", `{"reason": "test"}`).status() == 400

  february = staff.controller.post("/months/2026-02/close", `{}`)
  expect february.json_at("current.improvements") == "0.00"
  expect february.json_at("closing") == "1000.00"
  for at in 0..2 {
    expect february.json_at("departments.{at}")
      == `{"department_id":` + "{at + 1}" + `,"expense":50.00,"catch_up":0.00}`
  }
}

test "a dry run, another date and a reason are refused, and not ignored" {
  with_office(staff => {
    expect staff.keeper.post("/assets", bodies.mill()).status() == 201
    try_dry_runs_of_a_close(staff)
    try_to_confirm_for_another_date(staff)
    try_to_qualify_entries(staff)
  })
}

// ## Races

// Any one of `calls` would succeed, and then the others would be refused with `code`.
data Rivals { code: Text, calls: List<Call> }

fn set_up_rivals(staff: Staff) -> List<Rivals> {
  (kim, cora) = (staff.keeper, staff.controller)
  staff.add_classes()
  expect kim.post("/assets", press("P-2")).status() == 201
  expect kim.post("/assets/1/transfers", `{"date":"2026-02-01","department_id":2}`).status() == 201

  label = `{"tag":"P-3","name":"Saw"}`
  buy = kim.new_request("POST", "/assets", press("P-3"))
  relabels = [1, 2].map(id => kim.new_request("PUT", "/assets/{id}", label))
  add_class = cora.new_request("POST", "/classes", plant)
  renames = [1, 2].map(id => cora.new_request("PUT", "/classes/{id}", plant))
  add_department = admin().new_request("POST", "/departments", `{"name":"Yard"}`)
  decisions = [(staff.lab, "confirm"), (staff.lab, "reject"), (kim, "cancel")].map(
    ((client, verb)) => client.new_request("POST", "/transfers/1/{verb}", "")
  )
  void = kim.new_request("POST", "/entries/1/void", "")
  dispose = kim.new_request("POST", "/assets/1/disposal", `{"date":"2026-03-01"}`)
  largest = `{"date":"2026-03-01","amount":9000000000}`
  improve = kim.new_request("POST", "/assets/1/improvements", largest)
  dearer = bodies.press_purchase.replace("1300", "9000000000")
  keyed = kim.with_header("idempotency-key", "one")

  [
    Rivals { code: "tag_taken", calls: relabels + [buy, buy] },
    Rivals { code: "name_taken", calls: renames + [add_class, add_class] },
    Rivals { code: "name_taken", calls: [add_department, add_department] },
    Rivals { code: "not_pending", calls: decisions },
    Rivals { code: "already_void", calls: [void, void] },
    Rivals { code: "already_disposed", calls: [dispose, dispose] },
    Rivals {
      code: "cost_too_large",
      calls: [improve, kim.new_request("PUT", "/assets/1/purchase", dearer)],
    },
    Rivals {
      code: "key_reused",
      calls: ["P-3", "P-4"].map(tag => keyed.new_request("POST", "/assets", press(tag))),
    },
  ]
}

test "of two writes that can't both be made, the loser gets the code that it would have got later" {
  with_press(staff => {
    all = set_up_rivals(staff)
    Rivals { code, calls } = all[each(0..all.size)]
    held = each(0..calls.size)
    other = (held + each(1..calls.size)) % calls.size
    (first, second) = send_during(calls[held], each(Stage.all), calls[other])

    (won, lost) = if first.status() < 300 { (first, second) } else { (second, first) }
    expect won.status() < 300 and lost.status() == 409 and lost.text_at("code") == code
  })
}
