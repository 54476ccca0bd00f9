import server/scenarios { anonymous, set_peer, wait }
import ./office { admin, with_server }

with scenarios

test "the health check fails while the database is lost in any way, and then recovers" {
  with_server(() => {
    expect anonymous().get("/healthz").status() == 200

    set_peer("sql", each(:down, :drop, :stall))
    wait(250ms)  // An answer is reused for this long.
    expect anonymous().get("/healthz").status() == 503
    expect admin().get("/departments").status() == 503

    set_peer("sql", :ok)
    wait(250ms)
    expect anonymous().get("/healthz").status() == 200
  })
}
