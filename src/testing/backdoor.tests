// Statements that a scene sends to the database behind the server's back.
import sql
import server/db
import server/test_db

// The statement has to be accepted.
pub fn run(statement: sql.Statement) { expect refusal_if_any(statement) == none }

// The statement has to be refused. Returns why.
pub fn refusal_of(statement: sql.Statement) -> Text {
  refusal_if_any(statement) else panic("the database accepted it")
}

fn refusal_if_any(statement: sql.Statement) -> Text? {
  with db.Pool = db.new_pool(), db.Db = test_db.of_scene() {
    db.transaction(tx => tx.execute(statement)) catch e { return "{e.detail()}" }
  }

  none
}
