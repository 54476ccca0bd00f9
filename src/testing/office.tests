// What the scenes share. A scene runs the real server beside an empty database, on a simulated
// network, and on a clock that starts on 2027-03-01.
import json
import sql
import tasks
import server/db { Schema }
import server/scenarios { Call, Reply, TestClient, as_user, becomes_true, served_routes }
import server/test_db
import ../database
import ../main
import ./bodies { computers, laptop, machines, plant, press, press_purchase }

const admin_token: Str = "the-admin-token-for-tests"

pub fn with_server(scene: fn()) {
  test_db.run(main.main, database.Migrations.steps, settings: ["ADMIN_TOKEN={admin_token}"], scene)
}

pub fn with_token(name: Str, token: Str) -> TestClient {
  as_user(name).with_header("authorization", "Bearer {token}")
}

pub fn admin() -> TestClient { with_token("admin", admin_token) }

pub fn add_department(name: Str) -> Int {
  admin().post("/departments", json.object().put("name", name).finish()).int_at("id")
}

pub fn add_account(name: Str, role: Str, department_id: Int? = none) -> TestClient {
  var body = json.object().put("name", name).put("role", role)
  if department_id is some(department) { body = body.put("department_id", department) }
  id = admin().post("/accounts", body.finish()).int_at("id")
  with_token(name, admin().post("/accounts/{id}/token", "").text_at("token"))
}

// `shop` manages department 1, and `lab` manages department 2.
pub data Staff { keeper: TestClient, controller: TestClient, shop: TestClient, lab: TestClient }

pub fn Staff.close(self, month: Str) -> Reply { @controller.post("/months/{month}/close", "") }

pub fn Staff.close_all(self, months: [Str]) {
  for month in months { expect @close(month).status() == 201 }
}

pub fn add_staff() -> Staff { staff_of(add_department("Shop"), add_department("Lab")) }

fn staff_of(shop_id: Int, lab_id: Int) -> Staff {
  Staff {
    keeper: add_account("kim", "bookkeeper"),
    controller: add_account("cora", "controller"),
    shop: add_account("sam", "manager", shop_id),
    lab: add_account("lee", "manager", lab_id),
  }
}

pub fn with_office(scene: fn(Staff)) { with_server(() => scene(add_staff())) }

// Starts on what a build with only the first `steps` migrations left: the two departments, one
// asset, and `rows`.
pub fn with_old_rows(steps: Int, rows: [Sql], scene: fn(Staff)) {
  base: List<Sql> = [
    "insert into department (name) values ('Shop'), ('Lab')",
    "insert into asset (tag, name) values ('P-1', 'Press')",
  ]
  test_db.run(
    main.main,
    database.Migrations.steps[..steps],
    settings: ["ADMIN_TOKEN={admin_token}"],
    inserts: base + rows,
    () => scene(staff_of(1, 2)),
  )
}

// The press is asset 1, and its purchase is entry 1.
pub fn with_press(scene: fn(Staff)) {
  with_office(staff => {
    expect staff.keeper.post("/assets", press()).status() == 201
    scene(staff)
  })
}

// The laptop is asset 1, and its purchase is entry 1. January to March are closed.
pub fn with_worn_laptop(scene: fn(Staff)) {
  with_office(staff => {
    expect staff.keeper.post("/assets", laptop).status() == 201
    staff.close_all(["2026-01", "2026-02", "2026-03"])
    scene(staff)
  })
}

// Machines is class 1, and Computers is class 2.
pub fn Staff.add_classes(self) {
  expect @controller.post("/classes", machines).int_at("id") == 1
  expect @controller.post("/classes", computers).int_at("id") == 2
}

pub fn Staff.correct_class(self, id: Int, body: Str) {
  reply = @controller.put("/classes/{id}", body)
  expect reply.status() == 200 and reply.body == "\{\"id\":{id},{body[1..]}"
}

pub fn Staff.reclassify(self, asset_id: Int, class_id: Int) {
  body = json.object().put("class_id", class_id).finish()
  expect @keeper.put("/assets/{asset_id}/class", body).status() == 200
}

// Who sends it, and its method, path and body.
pub type Write = (TestClient, Str, Text, Text)

// Prepares a request for each route that writes, but the close. They succeed if they're sent in
// order. The asset has to be a press whose purchase has the same id.
pub fn Staff.writes_but_close(self, id: Int, by_admin: TestClient) -> List<Write> {
  kim = @keeper
  to_lab = `{"date":"2026-01-11","department_id":2}`
  for _ in 0..2 {
    expect kim.post("/assets/{id}/transfers", to_lab).status() == 201
  }

  @add_classes()
  writes: List<Write> = [
    (@controller, "POST", "/classes", machines.replace("Machines", "Vans")),
    (@controller, "PUT", "/classes/1", plant),
    (kim, "POST", "/assets", press("P-2")),
    (kim, "PUT", "/assets/{id}", `{"tag":"P-3","name":"Saw"}`),
    (kim, "PUT", "/assets/{id}/class", `{"class_id":1}`),
    (kim, "POST", "/entries/{id}/void", ""),
    (kim, "PUT", "/assets/{id}/purchase", press_purchase.replace("1300", "2500")),
    (kim, "POST", "/assets/{id}/improvements", `{"date":"2026-01-10","amount":120}`),
    (kim, "POST", "/assets/{id}/revisions", `{"date":"2026-01-10","life_months":6}`),
    (kim, "POST", "/assets/{id}/transfers", to_lab),
    (kim, "POST", "/transfers/1/cancel", ""),
    (@lab, "POST", "/transfers/2/confirm", ""),
    (@lab, "POST", "/transfers/3/reject", ""),
    (kim, "POST", "/assets/{id}/disposal", `{"date":"2026-01-20"}`),
    (by_admin, "POST", "/departments", `{"name":"Yard"}`),
    (by_admin, "POST", "/accounts", `{"name":"max","role":"manager","department_id":1}`),
    (by_admin, "POST", "/accounts/2/token", ""),
    (by_admin, "DELETE", "/accounts/2/token", ""),
  ]
  expect writes.size
    == served_routes().count(((method, path)) => method != "GET" and not path.ends_with("/close"))
  writes
}

// Sends a statement behind the server's back, and returns why the database refused it.
pub fn refusal_of(statement: sql.Statement) -> Text {
  with db.Pool = db.new_pool(), db.Db = test_db.of_scene() {
    db.transaction(tx => tx.execute(statement)) catch e { return "{e.detail()}" }
  }

  "it was accepted"
}

// Closes a month under a key, and runs `meanwhile` while that's held up in its first batch. The
// sequence `tries` counts how often the close began, since a rollback doesn't undo it.
pub fn Staff.close_around(self, month: Str, meanwhile: concurrent fn()) -> Reply {
  for statement in [
    refusal_of("create sequence tries"),
    refusal_of("alter table closed_month add column try bigint default nextval('tries')"),
  ] {
    expect statement == "it was accepted"
  }

  (report, _) = tasks.all(
    () => {
      _ = tasks.sleep(100ms)
      @controller.with_header("idempotency-key", "close").post("/months/{month}/close", "")
    },
    () => with db.Pool = db.new_pool(), db.Db = test_db.of_scene() {
      db.transaction_no_retry(tx => {
        _ = tx.execute_and_count("set local idle_in_transaction_session_timeout = 0")
        _ = tx.execute_and_count("lock table closed_share in share mode")
        _ = tasks.sleep(200ms)
        meanwhile()
      })
    },
  )

  report
}

// When the database holds up a write: once it has written a row, or among the checks at its commit.
pub type Stage = writing | committing

// The first transaction to reach a stage waits for that stage's advisory lock, and no other does.
const add_holds: Sql = """
  do $do$ declare name text; begin
    create sequence writing;
    create sequence committing;
    create function hold() returns trigger language plpgsql as $$ begin
      if nextval(tg_name::text) = 1 then perform pg_advisory_xact_lock(0, hashtext(tg_name)); end if;
      return null;
    end $$;
    for name in select tablename from pg_tables where schemaname = 'public' and tablename !~ '^st_'
    loop
      execute format('create trigger writing after insert or update on %I
        for each row execute function hold()', name);
      execute format('create constraint trigger committing after insert or update on %I
        initially deferred for each row execute function hold()', name);
    end loop;
  end $do$
  """

fn wait_until_reached(stage: Stage) {
  reached: Sql = "select sequencename from pg_sequences where last_value is not null"
  expect becomes_true(2s, () => test_db.rows(reached).has([some("{stage}")]))
}

// Sends `held`, and then `other` while that's held up, which it is for over two seconds more. A
// scene can do this once.
pub fn send_during(held: Call, stage: Stage, other: Call) -> (Reply, Reply) {
  expect refusal_of("{add_holds}") == "it was accepted"
  (first, second, _) = tasks.all(
    () => {
      _ = tasks.sleep(100ms)
      began = Clock.monotonic()
      reply = held.send()

      // If its first row waits, a write that has a key is started again, and so gets past the hold.
      has_key = held.headers.any(((name, _)) => name == "idempotency-key")
      expect Clock.monotonic() - began > 2s or (has_key and stage is :writing)
      reply
    },
    () => {
      wait_until_reached(stage)
      other.send()
    },
    () => with db.Pool = db.new_pool(), db.Db = test_db.of_scene() {
      db.transaction_no_retry(tx => {
        _ = tx.execute_and_count("set local idle_in_transaction_session_timeout = 0")
        _ = tx.execute_and_count("select pg_advisory_xact_lock(0, hashtext({stage.name}))")
        wait_until_reached(stage)
        _ = tx.execute_and_count("select 1")  // Otherwise this would be idle for too long.
        _ = tasks.sleep(2500ms)
      })
    },
  )

  (first, second)
}
