// The tables, and the rules that the database itself enforces.
import server/db
import server/idempotency_sql

pub type Migrations {}

// At startup the server runs any of these that it hasn't run before. To change a table, add a step
// at the end, and never edit one that has run.
pub Migrations is db.Schema {
  steps = [
    // Another app has another id, so neither starts on the other's database. Only change it if you
    // copy this project to begin a new app.
    db.app_id("a6f789d99e31f1b5"),
    idempotency_sql.create_table,
    db.step(
      "create_department",
      "create table department (id bigserial primary key, name text not null unique)",
    ),
    db.step(
      "create_account",
      """
        create table account (
          id bigserial primary key,
          name text not null,
          role text not null check (role in ('manager', 'bookkeeper', 'controller', 'admin')),
          department_id bigint references department,
          token_hash bytea unique,
          check ((role = 'manager') = (department_id is not null)));
        insert into account (name, role) values ('admin', 'admin')
        """,
    ),
  ]
}
