// Holds up a write in the database, so that a scene can act while it's under way.
import sql
import tasks
import server/db
import server/scenarios { Call, Reply, becomes_true }
import server/test_db
import ./backdoor
import ./office { Staff }

// When the database holds up a write: once it has written a row, or among the checks at its commit.
pub type Stage = writing | committing

// A close can also be held up as it stores the shares of its first batch.
type Place = at(Stage) | first_batch

// Closes a month under the key "close", which is held up until `meanwhile` returns.
pub fn close_around(staff: Staff, month: Str, meanwhile: concurrent fn()) -> Reply {
  keyed = staff.controller.with_header("idempotency-key", "close")
  hold_up(:first_batch, () => keyed.post("/months/{month}/close", ""), meanwhile)
}

// Sends `held`, and then `other` while that's held up. `other` may have to wait for it, so the hold
// ends by itself, over two seconds later. A scene can do this once.
pub fn send_during(held: Call, stage: Stage, other: Call) -> (Reply, Reply) {
  backdoor.run("{add_holds}")
  tasks.all(
    () => hold_up(
      :at(stage),
      () => send_expecting_hold(held, stage),
      () => { _ = tasks.sleep(2500ms) },
    ),
    () => {
      wait_until_reached(:at(stage))
      other.send()
    },
  )
}

fn send_expecting_hold(held: Call, stage: Stage) -> Reply {
  began = Clock.monotonic()
  reply = held.send()

  // If its first row waits, a write that has a key is started again, and so gets past the hold.
  has_key = held.headers.any(((name, _)) => name == "idempotency-key")
  expect Clock.monotonic() - began > 2s or (has_key and stage is :writing)
  reply
}

// ## The hold

// Another connection takes the place's lock before the write is sent, and keeps it until
// `meanwhile` returns. That has to be within 3 s, or the idle connection is ended.
fn hold_up(place: Place, send: concurrent fn() -> Reply, meanwhile: concurrent fn()) -> Reply {
  (reply, _) = tasks.all(
    () => {
      _ = tasks.sleep(100ms)
      send()
    },
    () => with db.Pool = db.new_pool(), db.Db = test_db.of_scene() {
      db.transaction_no_retry(tx => {
        _ = tx.execute_and_count("set local idle_in_transaction_session_timeout = 0")
        _ = tx.execute_and_count(lock_of(place))
        wait_until_reached(place)
        _ = tx.execute_and_count("select 1")  // Otherwise this could be idle for too long.
        meanwhile()
      })
    },
  )

  reply
}

fn lock_of(place: Place) -> sql.Statement {
  match place {
    :at(stage) => "select pg_advisory_xact_lock(0, hashtext({stage.name}))"
    :first_batch => "lock table closed_share in share mode"
  }
}

fn wait_until_reached(place: Place) {
  match place {
    :at(stage) => {
      reached: Sql = "select sequencename from pg_sequences where last_value is not null"
      expect becomes_true(2s, () => test_db.rows(reached).has([some("{stage}")]))
    }
    :first_batch => _ = tasks.sleep(200ms)
  }
}

// The first transaction to reach a stage waits for that stage's advisory lock, and no other does.
const add_holds: Sql = """
  do $do$ declare name text; begin
    create sequence writing;
    create sequence committing;
    create function hold() returns trigger language plpgsql as $$ begin
      if nextval(tg_name::text) = 1 then perform pg_advisory_xact_lock(0, hashtext(tg_name)); end if;
      return null;
    end $$;
    for name in select tablename from pg_tables where schemaname = 'public' and tablename !~ '^st_'
    loop
      execute format('create trigger writing after insert or update on %I
        for each row execute function hold()', name);
      execute format('create constraint trigger committing after insert or update on %I
        initially deferred for each row execute function hold()', name);
    end loop;
  end $do$
  """
