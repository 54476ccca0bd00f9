// A request that succeeds, for each route that writes.
import server/scenarios { TestClient, served_routes }
import ./bodies { machines, plant, press, press_purchase }
import ./office { Staff }

// Who sends it, and its method, path and body.
pub type Write = (TestClient, Str, Text, Text)

// Prepares a request for each route that writes, but the close. They succeed if they're sent in
// order. The asset has to be a press whose purchase has the same id.
pub fn all_but_close(staff: Staff, id: Int, by_admin: TestClient) -> List<Write> {
  kim = staff.keeper
  to_lab = `{"date":"2026-01-11","department_id":2}`
  for _ in 0..2 {
    expect kim.post("/assets/{id}/transfers", to_lab).status() == 201
  }

  staff.add_classes()
  writes: List<Write> = [
    (staff.controller, "POST", "/classes", machines.replace("Machines", "Vans")),
    (staff.controller, "PUT", "/classes/1", plant),
    (kim, "POST", "/assets", press("P-2")),
    (kim, "PUT", "/assets/{id}", `{"tag":"P-3","name":"Saw"}`),
    (kim, "PUT", "/assets/{id}/class", `{"class_id":1}`),
    (kim, "POST", "/entries/{id}/void", ""),
    (kim, "PUT", "/assets/{id}/purchase", press_purchase.replace("1300", "2500")),
    (kim, "POST", "/assets/{id}/improvements", `{"date":"2026-01-10","amount":120}`),
    (kim, "POST", "/assets/{id}/revisions", `{"date":"2026-01-10","life_months":6}`),
    (kim, "POST", "/assets/{id}/transfers", to_lab),
    (kim, "POST", "/transfers/1/cancel", ""),
    (staff.lab, "POST", "/transfers/2/confirm", ""),
    (staff.lab, "POST", "/transfers/3/reject", ""),
    (kim, "POST", "/assets/{id}/disposal", `{"date":"2026-01-20"}`),
    (by_admin, "POST", "/departments", `{"name":"Yard"}`),
    (by_admin, "POST", "/accounts", `{"name":"max","role":"manager","department_id":1}`),
    (by_admin, "POST", "/accounts/2/token", ""),
    (by_admin, "DELETE", "/accounts/2/token", ""),
  ]
  expect writes.size
    == served_routes().count(((method, path)) => method != "GET" and not path.ends_with("/close"))
  writes
}

// One for each route. They succeed if they're sent in order.
pub fn every_write(staff: Staff, by_admin: TestClient) -> List<Write> {
  close: Write = (staff.controller, "POST", "/months/2026-01/close", "")
  [close] + all_but_close(staff, 1, by_admin)
}
