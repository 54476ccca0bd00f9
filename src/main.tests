import server/scenarios { anonymous, set_peer, wait }
import ./testing/backdoor
import ./testing/bodies
import ./testing/office { admin, with_press, with_server }

with scenarios

test "the health check fails while the database is lost in any way, and then recovers" {
  with_server(() => {
    expect anonymous().get("/healthz").status() == 200

    set_peer("sql", each(:down, :drop, :stall))
    wait(250ms)  // An answer is reused for this long.
    expect anonymous().get("/healthz").status() == 503
    expect admin().get("/departments").status() == 503

    set_peer("sql", :ok)
    wait(250ms)
    expect anonymous().get("/healthz").status() == 200
  })
}

test "a conflict that no route expects has a code too, and changes nothing" {
  with_press(staff => {
    backdoor.run("create unique index on asset (name)")
    refused = staff.keeper.post("/assets", bodies.press("P-2"))
    expect refused.status() == 409 and refused.text_at("code") == "conflict"
    expect staff.keeper.get("/assets").int_at("items.size") == 1
  })
}
