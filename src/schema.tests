import sql
import server/db { Schema }
import server/idempotency_sql
import server/scenarios
import server/test_db
import ./database
import ./main

with scenarios

// A line for each column, constraint, index, trigger and function. A rule is a function and some
// triggers.
const definitions: Sql = """
  select regexp_replace(definition, '[[:space:]]+', ' ', 'g') from (
    select concat_ws(' ', attrelid::regclass, attnum, attname, format_type(atttypid, atttypmod),
      attcollation::regcollation, attnotnull, pg_get_expr(adbin, adrelid))
    from pg_attribute left join pg_attrdef on (adrelid, adnum) = (attrelid, attnum)
    where attnum > 0 and attrelid in (
      select oid from pg_class where relkind = 'r' and relnamespace = 'public'::regnamespace)
    union all
    select concat_ws(' ', conrelid::regclass, conname, pg_get_constraintdef(oid))
    from pg_constraint where connamespace = 'public'::regnamespace
    union all
    select indexdef from pg_indexes where schemaname = 'public'
    union all
    select pg_get_triggerdef(oid) from pg_trigger where not tgisinternal
    union all
    select pg_get_functiondef(oid) from pg_proc where pronamespace = 'public'::regnamespace
  ) found (definition)
  """

fn made_by(migrations: [db.Step]) -> List<List<Text?>> {
  var found = List<List<Text?>>()
  test_db.run(main.main, migrations, autostart: false, () => found = test_db.rows(definitions))
  found
}

test "schema.stet has just the tables and checks that the migrations leave" {
  migrated = made_by(database.Migrations.steps)
  described = made_by([idempotency_sql.create_table] + steps)
  expect not migrated.is_empty()
  expect migrated.filter(each => not described.has(each)) == []
  expect described.filter(each => not migrated.has(each)) == []
}
