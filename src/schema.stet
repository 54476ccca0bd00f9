// The tables and checks that the database has today, by subject. The server never runs these: it
// runs the history in database.stet, and schema.tests checks that both give the same database.
//
// Some indexes have a `where` that leaves out nothing of use, for one of two reasons:
// - A close's foreign keys lock every asset and class, and its controller's account, against a
//   change of key. Postgres takes any unique column for a key, unless its index has a `where`. So
//   each unique column that's updated has one. With `1 = 1`, `on conflict` still finds it.
// - With statistics from a few assets, Postgres would search all of an index that begins with the
//   month for each asset's latest line. `where month is not null` is true of every row, but keeps
//   such an index for the statements that have a condition on the month.
import server/db
import server/db_rules

pub const steps = people + register + closed_months + start_of_close + end_of_close

// ## Departments, accounts and tokens

const people: List<db.Step> = [
  db.step(
    "department",
    """
      create table department (id bigserial primary key, name text not null unique)
      """,
  ),

  // Account 1 is there from the start, and is the one that ADMIN_TOKEN signs in to.
  db.step(
    "account",
    """
      create table account (
        id bigserial primary key,
        name text not null,
        role text not null check (role in ('manager', 'bookkeeper', 'controller', 'admin')),
        department_id bigint references department,
        token_hash bytea,
        check ((role = 'manager') = (department_id is not null)));
      create unique index account_by_token on account (token_hash) where token_hash is not null
      """,
  ),

  // Ending a token waits for the writes that hold it, so they run their deferred checks first, and
  // only hold it while they commit. Shared locks on a row jump its queue, so a stream of writes
  // could keep a token from ever ending. The advisory lock is fair. Its key is negated, to keep it
  // apart from the close's.
  db.step(
    "tokens",
    """
      create function hold_token(account_id bigint) returns void language plpgsql as $$
      begin
        set constraints all immediate;
        perform pg_advisory_xact_lock_shared(-account_id);
        perform from account where id = account_id for share;
      end $$;
      create function wait_for_token(account_id bigint) returns void language plpgsql as $$
      begin
        perform pg_advisory_xact_lock(-id) from account where id = account_id;
      end $$
      """,
  ),
]

// ## Classes, assets, entries and transfers

const register: List<db.Step> = [
  // The last five columns are account codes.
  db.step(
    "asset_class",
    """
      create table asset_class (
        id bigserial primary key,
        name text not null,
        cost text not null,
        accumulated text not null,
        expense text not null,
        clearing text not null,
        gain text not null);
      create unique index class_by_name on asset_class (name) where 1 = 1
      """,
  ),
  db_rules.on_delete("class_is_kept", "asset_class", "false"),

  db.step(
    "asset",
    """
      create table asset (
        id bigserial primary key,
        tag text not null,
        name text not null,
        class_id bigint references asset_class);
      create unique index asset_by_tag on asset (tag) where 1 = 1
      """,
  ),

  db.step(
    "entry",
    """
      create table entry (
        id bigserial primary key,
        asset_id bigint not null references asset,
        kind text not null
          check (kind in ('purchase', 'improvement', 'revision', 'transfer', 'disposal')),
        date date not null,
        cost numeric(12, 2) check ((cost is not null) = (kind = 'purchase')),
        scrap_value numeric(12, 2) check ((scrap_value is not null) = (kind = 'purchase')),
        life_months integer
          check ((life_months is not null) = (kind in ('purchase', 'revision'))),
        department_id bigint references department
          check ((department_id is not null) = (kind in ('purchase', 'transfer'))),
        amount numeric(12, 2) check ((amount is not null) = (kind = 'improvement')),
        proceeds numeric(12, 2) check ((proceeds is not null) = (kind = 'disposal')),
        entered_by bigint not null references account,
        entered_at timestamptz not null default now(),
        voided_by bigint references account,
        voided_at timestamptz check ((voided_at is null) = (voided_by is null)));
      create index entry_by_asset on entry (asset_id, id);
      create index entry_by_department on entry (department_id, asset_id);
      create unique index one_purchase on entry (asset_id)
        where kind = 'purchase' and voided_at is null
      """,
  ),
  db_rules.on_delete("entry_is_kept", "entry", "false"),
  db_rules.on_update(
    "entry_is_only_voided",
    "entry",
    """
      old.kind <> 'transfer' and old.voided_at is null
        and (new.id, new.asset_id, new.kind, new.date, new.cost, new.scrap_value, new.life_months,
          new.department_id, new.amount, new.proceeds, new.entered_by, new.entered_at)
        is not distinct from
        (old.id, old.asset_id, old.kind, old.date, old.cost, old.scrap_value, old.life_months,
          old.department_id, old.amount, old.proceeds, old.entered_by, old.entered_at)
      """,
  ),
  db_rules.on_insert(
    "transfer_is_confirmed",
    "entry",
    """
      new.kind <> 'transfer' or exists (
        select 1 from account where id = new.entered_by and department_id = new.department_id)
      """,
  ),

  // It goes by the latest purchase, even a void one, since a correction could once change this.
  db_rules.on_insert(
    "purchase_keeps_department",
    "entry",
    """
      new.kind <> 'purchase' or new.department_id = coalesce(
        (select department_id from entry
          where asset_id = new.asset_id and kind = 'purchase' and id < new.id
          order by id desc limit 1),
        new.department_id)
      """,
  ),

  // A request for a transfer. Confirming it adds the entry.
  db.step(
    "transfer",
    """
      create table transfer (
        id bigserial primary key,
        asset_id bigint not null references asset,
        date date not null,
        department_id bigint not null references department,
        status text not null default 'pending'
          check (status in ('pending', 'confirmed', 'rejected', 'canceled')),
        asked_by bigint not null references account,
        decided_by bigint references account check ((decided_by is null) = (status = 'pending')));
      create index transfer_by_asset on transfer (asset_id);
      create index transfer_by_department on transfer (department_id, asset_id)
      """,
  ),
]

// ## The closed months
// None of their rows can be updated or deleted. now() is when a transaction began, so only the one
// that closes a month is on time to add to it.

const closed_months: List<db.Step> = [
  // A month is text such as 2026-01.
  db.step(
    "closed_month",
    """
      create table closed_month (
        month text collate "C" primary key,
        closed_by bigint not null references account,
        closed_at timestamptz not null default now())
      """,
  ),
  db_rules.on_update("month_is_final", "closed_month", "false"),
  db_rules.on_delete("month_is_kept", "closed_month", "false"),
  db_rules.on_insert(
    "month_is_next",
    "closed_month",
    """
      coalesce(
        (select to_date(max(month), 'YYYY-MM') + interval '1 month'
          from closed_month where month <> new.month) = to_date(new.month, 'YYYY-MM'),
        true)
      """,
  ),

  // One asset's figures for one month.
  db.step(
    "closed_line",
    """
      create table closed_line (
        asset_id bigint not null references asset,
        month text collate "C" not null references closed_month,
        opening numeric(12, 2) not null,
        purchases numeric(12, 2) not null,
        improvements numeric(12, 2) not null,
        expense numeric(12, 2) not null,
        disposals numeric(12, 2) not null,
        proceeds numeric(12, 2) not null,
        catch_up_purchases numeric(12, 2) not null,
        catch_up_improvements numeric(12, 2) not null,
        catch_up_expense numeric(12, 2) not null,
        catch_up_disposals numeric(12, 2) not null,
        catch_up_proceeds numeric(12, 2) not null,
        closing numeric(12, 2) not null,
        cost_to_date numeric(12, 2) not null,
        expense_to_date numeric(12, 2) not null,
        remaining_value numeric(12, 2) not null,
        scrap_value numeric(12, 2) not null,
        disposed_on date,
        class_id bigint,
        primary key (asset_id, month),
        constraint stays_above_scrap check (remaining_value >= scrap_value),
        constraint keeps_every_cent check (expense_to_date + remaining_value = cost_to_date),
        constraint reconciles check (
          closing = opening + purchases + improvements - expense - disposals
            + catch_up_purchases + catch_up_improvements - catch_up_expense - catch_up_disposals));
      create index lines_of_month on closed_line (month, asset_id) where month is not null
      """,
  ),
  db_rules.on_update("line_is_final", "closed_line", "false"),
  db_rules.on_delete("line_is_kept", "closed_line", "false"),
  db_rules.on_insert(
    "line_is_on_time",
    "closed_line",
    "exists (select 1 from closed_month where month = new.month and closed_at = now())",
  ),

  // One department's part of a line's expense.
  db.step(
    "closed_share",
    """
      create table closed_share (
        asset_id bigint not null,
        month text collate "C" not null,
        department_id bigint not null references department,
        expense numeric(12, 2) not null,
        catch_up numeric(12, 2) not null,
        primary key (asset_id, month, department_id),
        foreign key (asset_id, month) references closed_line);
      create index shares_of_month on closed_share (month, asset_id) where month is not null
      """,
  ),
  db_rules.on_update("share_is_final", "closed_share", "false"),
  db_rules.on_delete("share_is_kept", "closed_share", "false"),
  db_rules.on_insert(
    "share_is_on_time",
    "closed_share",
    "exists (select 1 from closed_month where month = new.month and closed_at = now())",
  ),

  // What a month did to a class's balances. A null class_id is for the assets that have no class.
  // These are sums over many assets, and so are wider than a line's columns.
  db.step(
    "closed_movement",
    """
      create table closed_movement (
        month text collate "C" not null references closed_month,
        class_id bigint references asset_class,
        purchases numeric(19, 2) not null,
        improvements numeric(19, 2) not null,
        cost_disposals numeric(19, 2) not null,
        cost_reclassified numeric(19, 2) not null,
        expense numeric(19, 2) not null,
        accumulated_disposals numeric(19, 2) not null,
        accumulated_reclassified numeric(19, 2) not null,
        proceeds numeric(19, 2) not null);
      create unique index one_movement on closed_movement (month, coalesce(class_id, 0))
      """,
  ),
  db_rules.on_update("movement_is_final", "closed_movement", "false"),
  db_rules.on_delete("movement_is_kept", "closed_movement", "false"),
  db_rules.on_insert(
    "movement_is_on_time",
    "closed_movement",
    "exists (select 1 from closed_month where month = new.month and closed_at = now())",
  ),

  // Each class's codes when a month's close began, which that month's journal shows for good.
  db.step(
    "closed_codes",
    """
      create table closed_codes (
        month text collate "C" not null references closed_month,
        class_id bigint not null references asset_class,
        cost text not null,
        accumulated text not null,
        expense text not null,
        clearing text not null,
        gain text not null,
        primary key (month, class_id))
      """,
  ),
  db_rules.on_update("codes_are_final", "closed_codes", "false"),
  db_rules.on_delete("codes_are_kept", "closed_codes", "false"),
  db_rules.on_insert(
    "codes_are_on_time",
    "closed_codes",
    "exists (select 1 from closed_month where month = new.month and closed_at = now())",
  ),

  // Lines from before disposed_on can't be given one. If they showed a disposal as an amount, this
  // has the date that goes with the asset's last such line. A migration filled it, and no rule
  // guards it.
  db.step(
    "undated_disposal",
    """
      create table undated_disposal (
        asset_id bigint primary key,
        month text collate "C" not null,
        date date not null)
      """,
  ),
]

// ## As a close begins

const start_of_close: List<db.Step> = [
  // The entries that stood when the latest close began, and the class that each asset had.
  db.step(
    "counted",
    """
      create table counted_entry (entry_id bigint primary key);
      create table counted_class (asset_id bigint primary key, class_id bigint not null)
      """,
  ),

  // Despite its name, this also counts the assets' classes and copies the classes' codes. One
  // statement does all three, so they're of one moment, and have all of a correction or none of it.
  // Without `analyze`, a close that follows an import could keep a plan that reads the whole table
  // for each batch.
  db.step(
    "count_entries",
    """
      create function count_entries() returns trigger language plpgsql as $$
      begin
        with voided as (
          delete from counted_entry
          where entry_id in (select id from entry where voided_at is not null)),
        reclassified as (
          insert into counted_class
          select id, class_id from asset where class_id is not null
          except select asset_id, class_id from counted_class
          on conflict (asset_id) do update set class_id = excluded.class_id),
        coded as (
          insert into closed_codes
          select new.month, id, cost, accumulated, expense, clearing, gain from asset_class)
        insert into counted_entry
        select id from entry where voided_at is null on conflict do nothing;
        analyze counted_entry, counted_class;
        return null;
      end $$;
      create trigger count_entries after insert on closed_month
        for each row execute function count_entries()
      """,
  ),
]

// ## As a close commits
// Only its close can add to a month, so these check all of the month's rows once. As db_rules they
// would add work for each line, and make entries take turns with a close. 23R01 is the code of a
// broken rule, which fails with 500, where a broken check would get 400.

const end_of_close: List<db.Step> = [
  // The lines follow on from the last month's, their shares add up, and they have every cost that
  // was counted. A line that's missing counts as zero.
  db.step(
    "check_closed_month",
    """
      create function check_closed_month() returns trigger language plpgsql as $$
      declare
        previous text := (select max(month) from closed_month where month < new.month);
        next_day date := to_date(new.month, 'YYYY-MM') + interval '1 month';
        wrong_id bigint;
      begin
        select asset_id into wrong_id from (
          select asset_id, opening as gap from closed_line where month = new.month
          union all
          select asset_id, -closing from closed_line where month = previous) sides
        group by asset_id having sum(gap) <> 0;
        if found then
          raise sqlstate '23R01' using constraint = 'opens_at_last_close', detail = wrong_id;
        end if;

        select asset_id into wrong_id from (
          select asset_id, expense, catch_up_expense from closed_line where month = new.month
          union all
          select asset_id, -expense, -catch_up from closed_share where month = new.month) sides
        group by asset_id having sum(expense) <> 0 or sum(catch_up_expense) <> 0;
        if found then
          raise sqlstate '23R01' using constraint = 'shares_add_up', detail = wrong_id;
        end if;

        select asset_id into wrong_id from (
          select asset_id, sum(coalesce(cost, amount)) as gap from entry
          where id in (select entry_id from counted_entry) and date < next_day
          group by asset_id having bool_or(kind = 'purchase')
          union all
          select id, -(
            select cost_to_date from closed_line where asset_id = asset.id
            order by month desc limit 1)
          from asset) sides
        group by asset_id having sum(gap) <> 0;
        if found then
          raise sqlstate '23R01' using constraint = 'books_every_cost', detail = wrong_id;
        end if;

        return null;
      end $$;
      create constraint trigger check_closed_month after insert on closed_month
        deferrable initially deferred for each row execute function check_closed_month()
      """,
  ),

  // There's a line for every asset that's owned, and for every disposal that none has shown.
  db.step(
    "check_listed_assets",
    """
      create function check_listed_assets() returns trigger language plpgsql as $$
      declare
        next_day date := to_date(new.month, 'YYYY-MM') + interval '1 month';
        wrong_id bigint;
      begin
        select bought.asset_id into wrong_id
        from (
          select asset_id, max(date) filter (where kind = 'disposal') as disposed_on from entry
          where id in (select entry_id from counted_entry) and date < next_day
          group by asset_id having bool_or(kind = 'purchase')) bought
        left join lateral (
          select month, coalesce(disposed_on, (
            select date from undated_disposal
            where (asset_id, month) = (line.asset_id, line.month))) as disposed_on
          from closed_line line where asset_id = bought.asset_id
          order by month desc limit 1) latest on true
        where latest.disposed_on is distinct from bought.disposed_on
          or (bought.disposed_on is null and latest.month is distinct from new.month);
        if found then
          raise sqlstate '23R01' using constraint = 'lists_every_asset', detail = wrong_id;
        end if;

        return null;
      end $$;
      create constraint trigger check_listed_assets after insert on closed_month
        deferrable initially deferred for each row execute function check_listed_assets()
      """,
  ),

  // The classes' movements match the lines. Every asset that's owned has a line, so the lines have
  // all of the balances.
  db.step(
    "check_movements",
    """
      create function check_movements() returns trigger language plpgsql as $$
      begin
        perform from (
          select class_id, (
            select class_id from counted_class where asset_id = closed_line.asset_id) as counted
          from closed_line where month = new.month) line
        where class_id is distinct from counted;
        if found then raise sqlstate '23R01' using constraint = 'has_counted_class'; end if;

        perform from (
          select class_id, purchases, improvements, expense, proceeds,
            cost_disposals - accumulated_disposals as disposals
          from closed_movement where month = new.month
          union all
          select class_id, -purchases - catch_up_purchases, -improvements - catch_up_improvements,
            -expense - catch_up_expense, -proceeds - catch_up_proceeds,
            -disposals - catch_up_disposals
          from closed_line where month = new.month) sides
        group by class_id
        having (sum(purchases), sum(improvements), sum(expense), sum(proceeds), sum(disposals))
          <> (0, 0, 0, 0, 0);
        if found then raise sqlstate '23R01' using constraint = 'moves_as_lines_do'; end if;

        perform from closed_movement where month = new.month
        having sum(cost_reclassified) <> 0 or sum(accumulated_reclassified) <> 0;
        if found then raise sqlstate '23R01' using constraint = 'reclassified_cancels'; end if;

        perform from (
          select class_id, purchases + improvements - cost_disposals + cost_reclassified as cost,
            expense - accumulated_disposals + accumulated_reclassified as accumulated
          from closed_movement
          union all
          select class_id, -cost_to_date, -expense_to_date
          from closed_line where month = new.month and disposed_on is null) sides
        group by class_id having sum(cost) <> 0 or sum(accumulated) <> 0;
        if found then raise sqlstate '23R01' using constraint = 'explains_balances'; end if;

        return null;
      end $$;
      create constraint trigger check_movements after insert on closed_month
        deferrable initially deferred for each row execute function check_movements()
      """,
  ),
]
