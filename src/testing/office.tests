// What the scenes share. A scene runs the real server beside an empty database, on a simulated
// network, and on a clock that starts on 2027-03-01.
import json
import server/db { Schema }
import server/scenarios { Reply, TestClient, as_user }
import server/test_db
import ../database
import ../main
import ./bodies { computers, laptop, machines, press }

const admin_token: Str = "the-admin-token-for-tests"
pub const settings: [Str] = ["ADMIN_TOKEN={admin_token}"]

pub fn with_server(scene: fn()) {
  test_db.run(main.main, database.Migrations.steps, settings: settings, scene)
}

pub fn with_token(name: Str, token: Str) -> TestClient {
  as_user(name).with_header("authorization", "Bearer {token}")
}

pub fn admin() -> TestClient { with_token("admin", admin_token) }

pub fn add_department(name: Str) -> Int {
  admin().post("/departments", json.object().put("name", name).finish()).int_at("id")
}

pub fn add_account(name: Str, role: Str, department_id: Int? = none) -> TestClient {
  var body = json.object().put("name", name).put("role", role)
  if department_id is some(department) { body = body.put("department_id", department) }
  id = admin().post("/accounts", body.finish()).int_at("id")
  with_token(name, admin().post("/accounts/{id}/token", "").text_at("token"))
}

// `shop` manages department 1, and `lab` manages department 2.
pub data Staff { keeper: TestClient, controller: TestClient, shop: TestClient, lab: TestClient }

pub fn Staff.close(self, month: Str) -> Reply { @controller.post("/months/{month}/close", "") }

pub fn Staff.close_all(self, months: [Str]) {
  for month in months { expect @close(month).status() == 201 }
}

pub fn add_staff() -> Staff { staff_of(add_department("Shop"), add_department("Lab")) }

pub fn staff_of(shop_id: Int, lab_id: Int) -> Staff {
  Staff {
    keeper: add_account("kim", "bookkeeper"),
    controller: add_account("cora", "controller"),
    shop: add_account("sam", "manager", shop_id),
    lab: add_account("lee", "manager", lab_id),
  }
}

pub fn with_office(scene: fn(Staff)) { with_server(() => scene(add_staff())) }

// The press is asset 1, and its purchase is entry 1.
pub fn with_press(scene: fn(Staff)) {
  with_office(staff => {
    expect staff.keeper.post("/assets", press()).status() == 201
    scene(staff)
  })
}

// The laptop is asset 1, and its purchase is entry 1. January to March are closed.
pub fn with_worn_laptop(scene: fn(Staff)) {
  with_office(staff => {
    expect staff.keeper.post("/assets", laptop).status() == 201
    staff.close_all(["2026-01", "2026-02", "2026-03"])
    scene(staff)
  })
}

// Machines is class 1, and Computers is class 2.
pub fn Staff.add_classes(self) {
  expect @controller.post("/classes", machines).int_at("id") == 1
  expect @controller.post("/classes", computers).int_at("id") == 2
}

pub fn Staff.correct_class(self, id: Int, body: Str) {
  reply = @controller.put("/classes/{id}", body)
  expect reply.status() == 200 and reply.body == "\{\"id\":{id},{body[1..]}"
}

pub fn Staff.reclassify(self, asset_id: Int, class_id: Int) {
  body = json.object().put("class_id", class_id).finish()
  expect @keeper.put("/assets/{asset_id}/class", body).status() == 200
}
