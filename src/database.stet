// The tables. `stet test` checks every statement in the program against them.
import server/db
import server/idempotency_sql

pub type Migrations {}

// At startup the server runs any of these that it hasn't run before. To change a table, add a step
// at the end, and never edit one that has run. For a rule that spans rows, such as a total, add a
// step from server/db_rules (`stet doc SQL-RULES.checked`).
pub Migrations is db.Schema {
  steps = [
    // Another app has another id, so neither starts on the other's database. Only change it if you
    // copy this project to begin a new app.
    db.app_id("b9e7be9eede81f3e"),
    idempotency_sql.create_table,
    db.step(
      "create_account",
      """
        create table account (
          id bigserial primary key,
          name text not null,
          role text not null,
          token_hash bytea unique);
        insert into account (name, role) values ('admin', 'owner')
        """,
    ),
    db.step(
      "create_item",
      """
        create table item (name text primary key, unit text not null);
        create unique index item_in_any_case on item (lower(name))
        """,
    ),
    db.step(
      "create_prep_line",
      """
        alter table item add column makes numeric(10, 3) check (makes > 0);
        create table prep_line (
          prep text not null references item on delete cascade,
          item text not null references item,
          quantity numeric(10, 3) not null check (quantity > 0),
          primary key (prep, item))
        """,
    ),
    db.step(
      "create_dish",
      """
        create table dish (name text primary key);
        create unique index dish_in_any_case on dish (lower(name));
        create table dish_line (
          dish text not null references dish on delete cascade,
          starts_at timestamptz not null,
          item text not null references item,
          quantity numeric(10, 3) not null check (quantity > 0),
          primary key (dish, starts_at, item))
        """,
    ),
    db.step(
      "create_record",
      """
        create table record (
          id bigserial primary key,
          kind text not null check (kind in ('delivery', 'batch', 'waste', 'count')),
          at timestamptz not null,
          item text references item check ((item is not null) = (kind = 'batch')),
          made numeric(10, 3) check (made >= 0) check ((made is not null) = (kind = 'batch')),
          reason text,
          recorded_by bigint not null references account);
        create index record_by_time on record (kind, at, id);
        create unique index one_count_at_a_time on record (at) where kind = 'count';
        create table record_line (
          record_id bigint not null references record on delete cascade,
          item text not null references item,
          quantity numeric(10, 3) not null check (quantity >= 0),
          cost numeric(12, 2) check (cost >= 0),
          primary key (record_id, item))
        """,
    ),
    db.step(
      "create_sale",
      """
        create table upload (
          name text primary key,
          sales bigint not null,
          first_at timestamptz not null,
          last_at timestamptz not null);
        create table sale (
          upload text not null references upload on delete cascade,
          at timestamptz not null,
          dish text not null references dish,
          servings integer not null check (servings > 0),
          omitted jsonb not null);
        create index sale_by_upload on sale (upload);
        create index sale_by_time on sale (at)
        """,
    ),
    db.step(
      "add_item_stocked",
      """
        alter table item add column stocked_from timestamptz, add column stocked_until timestamptz
        """,
    ),

    // Early builds didn't check a span against sales or recipes. The true dates can't be worked
    // out, so an end that's contradicted is dropped, which makes the item unknown where it wasn't
    // counted.
    db.step(
      "drop_false_spans",
      """
        with recursive version as (
          select dish, starts_at,
            lead(starts_at, 1, 'infinity') over (partition by dish order by starts_at) as ends_at
          from dish_line group by dish, starts_at
        ), sold as (
          select dish, starts_at, omitted, min(at) as first, max(at) as last
          from sale join version using (dish) where starts_at <= at and at < ends_at
          group by dish, starts_at, omitted
        ), seen as (
          select item, min(first) as first, max(last) as last
          from (
            select item, first, last from sold join dish_line using (dish, starts_at)
            where not omitted @> to_jsonb(item)
            union all
            select line.item, at, at from record join record_line line on record_id = id
            where quantity > 0
            union all
            select item, at, at from record where made > 0
            union all
            select line.item, at, at from record join prep_line line on prep = record.item
            where made > 0 and not exists (select 1 from record_line where record_id = id)
            ) had
          group by item
        ), needed (item, first) as (
          select item, first from seen
          union
          select line.item, first from needed join prep_line line on prep = needed.item
        ), earliest as (select item, min(first) as first from needed group by item)
        update item
        set stocked_from = case when earliest.first < stocked_from then null else stocked_from end,
          stocked_until = case when seen.last > stocked_until then null else stocked_until end
        from earliest left join seen using (item)
        where earliest.item = name and (earliest.first < stocked_from or seen.last > stocked_until)
        """,
    ).ignorable(),
    db.step(
      "index_upload_in_any_case",
      "create index concurrently if not exists upload_in_any_case on upload (lower(name))",
    ),

    // ADMIN_TOKEN is the admin account's only token.
    db.step(
      "forbid_stored_admin_token",
      """
        update account set token_hash = null where id = 1;
        alter table account add constraint no_stored_admin_token check (id <> 1 or token_hash is null)
        """,
    ).ignorable(),
    db.step(
      "create_source",
      """
        create table source (
          name text primary key,
          due_from timestamptz not null,
          due_until timestamptz check (due_from < due_until));
        create unique index source_in_any_case on source (lower(name))
        """,
    ),

    // Only an upload that covers a stretch of a source may be empty.
    db.step(
      "add_upload_stretch",
      """
        alter table upload
          add column source text references source,
          add column covers_from timestamptz check ((covers_from is null) = (source is null)),
          add column covers_to timestamptz check ((covers_to is null) = (source is null)),
          add check (covers_from < covers_to),
          alter column first_at drop not null,
          alter column last_at drop not null,
          add check (last_at is not null or source is not null);
        create index upload_by_source on upload (source, covers_to)
        """,
    ),

    // SQL can't work out a name's key, so the next upload fills in any that are null.
    db.step("add_upload_name_key", "alter table upload add column name_key text").ignorable(),
    db.step(
      "index_upload_by_name_key",
      "create index concurrently if not exists upload_by_name_key on upload (name_key)",
    ),
  ]
}
