// The tables, and the rules that the database keeps whichever route or program writes to it.
import server/db
import server/idempotency_sql

pub type Migrations {}

// At startup the server runs any of these that it hasn't run before. To change a table, add a step
// at the end, and never edit one that has run.
pub Migrations is db.Schema {
  steps = [
    // Another app has another id, so neither starts on the other's database.
    db.app_id("058cf8edff480ca1"),
    idempotency_sql.create_table,
    db.step(
      "create_workshop",
      "create table workshop (id bigserial primary key, name text not null)",
    ),
    db.step(
      "create_account",
      """
        create table account (
          id bigserial primary key,
          name text not null,
          role text not null,
          workshop_id bigint references workshop,
          token_hash bytea unique,
          constraint attendant_has_workshop check ((role = 'attendant') = (workshop_id is not null)));
        insert into account (name, role) values ('admin', 'manager')
        """,
    ),
    db.step(
      "create_product",
      """
        create table product (
          id bigserial primary key,
          sku text not null unique,
          family text not null,
          diameter_mm numeric(7, 3) not null,
          min_diameter_mm numeric(7, 3) not null,
          loss_mm numeric(7, 3) not null check (loss_mm > 0),
          price numeric(8, 2) not null check (price >= 0),
          regrind_price numeric(8, 2) not null check (regrind_price >= 0),
          regrind_days integer not null check (regrind_days > 0),
          is_offered boolean not null default true,
          check (0 < min_diameter_mm and min_diameter_mm <= diameter_mm));
        create index product_by_family on product (family)
        """,
    ),
    db.step(
      "create_job",
      """
        create table job (
          id bigserial primary key,
          workshop_id bigint not null references workshop,
          name text not null,
          family text not null,
          min_diameter_mm numeric(7, 3) not null,
          max_diameter_mm numeric(7, 3) not null,
          parts_per_day integer not null check (parts_per_day > 0),
          parts_per_cutter integer not null check (parts_per_cutter > 0),
          is_active boolean not null default true,
          check (0 < min_diameter_mm and min_diameter_mm <= max_diameter_mm),
          unique (workshop_id, id))
        """,
    ),
  ]
}
