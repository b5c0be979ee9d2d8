// The tables. `stet test` checks every statement in the program against them.
import server/db
import server/idempotency_sql

pub type Migrations {}

// At startup the server runs any of these that it hasn't run before. To change a table, add a step
// at the end, and never edit one that has run. For a rule that spans rows, such as a total, add a
// step from server/db_rules (`stet doc SQL-RULES.checked`).
pub Migrations is db.Schema {
  steps = [
    // Another app has another id, so neither starts on the other's database. Only change it if you
    // copy this project to begin a new app.
    db.app_id("b9e7be9eede81f3e"),
    idempotency_sql.create_table,
    db.step(
      "create_account",
      """
        create table account (
          id bigserial primary key,
          name text not null,
          role text not null,
          token_hash bytea unique);
        insert into account (name, role) values ('admin', 'owner')
        """,
    ),
    db.step(
      "create_item",
      """
        create table item (name text primary key, unit text not null);
        create unique index item_in_any_case on item (lower(name))
        """,
    ),
    db.step(
      "create_prep_line",
      """
        alter table item add column makes numeric(10, 3) check (makes > 0);
        create table prep_line (
          prep text not null references item on delete cascade,
          item text not null references item,
          quantity numeric(10, 3) not null check (quantity > 0),
          primary key (prep, item))
        """,
    ),
    db.step(
      "create_dish",
      """
        create table dish (name text primary key);
        create unique index dish_in_any_case on dish (lower(name));
        create table dish_line (
          dish text not null references dish on delete cascade,
          starts_at timestamptz not null,
          item text not null references item,
          quantity numeric(10, 3) not null check (quantity > 0),
          primary key (dish, starts_at, item))
        """,
    ),
    db.step(
      "create_record",
      """
        create table record (
          id bigserial primary key,
          kind text not null check (kind in ('delivery', 'batch', 'waste', 'count')),
          at timestamptz not null,
          item text references item check ((item is not null) = (kind = 'batch')),
          made numeric(10, 3) check (made >= 0) check ((made is not null) = (kind = 'batch')),
          reason text,
          recorded_by bigint not null references account);
        create index record_by_time on record (kind, at, id);
        create unique index one_count_at_a_time on record (at) where kind = 'count';
        create table record_line (
          record_id bigint not null references record on delete cascade,
          item text not null references item,
          quantity numeric(10, 3) not null check (quantity >= 0),
          cost numeric(12, 2) check (cost >= 0),
          primary key (record_id, item))
        """,
    ),
    db.step(
      "create_sale",
      """
        create table upload (
          name text primary key,
          sales bigint not null,
          first_at timestamptz not null,
          last_at timestamptz not null);
        create table sale (
          upload text not null references upload on delete cascade,
          at timestamptz not null,
          dish text not null references dish,
          servings integer not null check (servings > 0),
          omitted jsonb not null);
        create index sale_by_upload on sale (upload);
        create index sale_by_time on sale (at)
        """,
    ),
    db.step(
      "add_item_stocked",
      """
        alter table item add column stocked_from timestamptz, add column stocked_until timestamptz
        """,
    ),
  ]
}
