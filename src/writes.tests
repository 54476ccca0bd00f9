// What has to hold of every write. tokens.tests has those whose tokens end.
import server/scenarios { BodyType, Call, anonymous }
import server/test_db
import ./testing/backdoor
import ./testing/bodies { plant, press }
import ./testing/holds { Stage, send_during }
import ./testing/office { Staff, admin, with_press }
import ./testing/sample_writes { every_write }

with scenarios

// ## Bodies and queries

const queries: [Str] = ["dry_run=true", "dry_run", "dry_run=", "=", "&", "limit=1", "%zz"]

// Each says more than `body` does, or isn't an object.
fn with_extras(body: Str) -> List<Text> {
  whole = if body.is_empty() { `{}` } else { body }
  var found: List<Text> = [" ", `{`, "null", "[]", "0", `""`, "dry_run=true", whole + `{}`]
  for at, byte in whole.bytes {
    if byte != '{' { continue }

    (front, back) = (whole[..at + 1], whole[at + 1..])
    comma = if back == "}" { "" } else { "," }
    for value in ["true", "null"] { found.push(front + `"dry_run":` + value + comma + back) }
  }

  // A field that's sent twice would have one of its values ignored.
  if not body.is_empty() { found.push(body[..body.size - 1] + "," + body[1..]) }
  found
}

test "a write with a query, or with more in its body than it takes, is refused and changes nothing" {
  with_press(staff => {
    for (client, method, path, body) in every_write(staff, admin()) {
      before = test_db.read_rows()
      wrong_role = if client.name == "lee" { staff.controller } else { staff.lab }
      refused = queries.map(query => ("{path}?{query}", copy body))
        + with_extras(body).map(more => (copy path, more))
      for (target, sent) in refused {
        answers =
          [client, wrong_role, anonymous()].map(by => by.call(method, target, sent).status())
        expect (method, target, sent, answers) == (method, target, sent, [400, 403, 401])
      }

      expect test_db.read_rows() == before
      expect client.call(method, path, body).status() < 300
    }
  })
}

test "a write that takes no fields accepts an empty object, whatever its type is said to be" {
  with_press(staff => {
    (empty, body_type) =
      each((`{}`, BodyType.json), (" \{\n}\n", :json), (`{}`, :form), ("", :text))
    for (client, method, path, body) in every_write(staff, admin()) {
      reply = if body.is_empty() {
        client.call(method, path, empty, body_type)
      } else {
        client.call(method, path, body)
      }

      expect reply.status() < 300
    }
  })
}

test "a question mark with nothing after it isn't a query" {
  with_press(staff => expect staff.keeper.post("/entries/1/void?", "").status() == 200)
}

test "a key that's been used doesn't get a write's query past" {
  with_press(staff => {
    for at, (client, method, path, body) in every_write(staff, admin()) {
      keyed = client.with_header("idempotency-key", "write-{at}")
      expect keyed.call(method, path, body).status() < 300
      expect keyed.call(method, "{path}?dry_run=true", body).status() == 400
    }
  })
}

test "a read still ignores a query that it doesn't know" {
  with_press(staff => {
    for (client, path) in [(admin(), "/accounts"), (staff.keeper, "/assets")] {
      for method in ["GET", "HEAD"] {
        expect client.call(method, "{path}?dry_run=true", "").status() == 200
      }
    }
  })
}

// ## Races

// Any one of `calls` would succeed, and then the others would be refused with `code`.
data Rivals { code: Text, calls: List<Call> }

fn set_up_rivals(staff: Staff) -> List<Rivals> {
  (kim, cora) = (staff.keeper, staff.controller)
  staff.add_classes()
  expect kim.post("/assets", press("P-2")).status() == 201
  expect kim.post("/assets/1/transfers", `{"date":"2026-02-01","department_id":2}`).status() == 201

  label = `{"tag":"P-3","name":"Saw"}`
  buy = kim.new_request("POST", "/assets", press("P-3"))
  relabels = [1, 2].map(id => kim.new_request("PUT", "/assets/{id}", label))
  add_class = cora.new_request("POST", "/classes", plant)
  renames = [1, 2].map(id => cora.new_request("PUT", "/classes/{id}", plant))
  add_department = admin().new_request("POST", "/departments", `{"name":"Yard"}`)
  decisions = [(staff.lab, "confirm"), (staff.lab, "reject"), (kim, "cancel")].map(
    ((client, verb)) => client.new_request("POST", "/transfers/1/{verb}", "")
  )
  void = kim.new_request("POST", "/entries/1/void", "")
  dispose = kim.new_request("POST", "/assets/1/disposal", `{"date":"2026-03-01"}`)
  largest = `{"date":"2026-03-01","amount":9000000000}`
  improve = kim.new_request("POST", "/assets/1/improvements", largest)
  dearer = bodies.press_purchase.replace("1300", "9000000000")
  keyed = kim.with_header("idempotency-key", "one")

  [
    Rivals { code: "tag_taken", calls: relabels + [buy, buy] },
    Rivals { code: "name_taken", calls: renames + [add_class, add_class] },
    Rivals { code: "name_taken", calls: [add_department, add_department] },
    Rivals { code: "not_pending", calls: decisions },
    Rivals { code: "already_void", calls: [void, void] },
    Rivals { code: "already_disposed", calls: [dispose, dispose] },
    Rivals {
      code: "cost_too_large",
      calls: [improve, kim.new_request("PUT", "/assets/1/purchase", dearer)],
    },
    Rivals {
      code: "key_reused",
      calls: ["P-3", "P-4"].map(tag => keyed.new_request("POST", "/assets", press(tag))),
    },
  ]
}

test "of two writes that can't both be made, the loser gets the code that it would have got later" {
  with_press(staff => {
    all = set_up_rivals(staff)
    Rivals { code, calls } = all[each(0..all.size)]
    held = each(0..calls.size)
    other = (held + each(1..calls.size)) % calls.size
    (first, second) = send_during(calls[held], each(Stage.all), calls[other])

    (won, lost) = if first.status() < 300 { (first, second) } else { (second, first) }
    expect won.status() < 300 and lost.status() == 409 and lost.text_at("code") == code
  })
}

test "a conflict that no route expects has a code too, and changes nothing" {
  with_press(staff => {
    backdoor.run("create unique index on asset (name)")
    refused = staff.keeper.post("/assets", press("P-2"))
    expect refused.status() == 409 and refused.text_at("code") == "conflict"
    expect staff.keeper.get("/assets").int_at("items.size") == 1
  })
}
