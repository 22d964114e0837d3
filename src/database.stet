// The tables, and the rules that the database keeps whichever route or program writes to it.
import server/db
import server/db_rules
import server/idempotency_sql

pub type Migrations {}

// At startup the server runs any of these that it hasn't run before. To change a table, add a step
// at the end, and never edit one that has run.
pub Migrations is db.Schema {
  steps = [
    // Another app has another id, so neither starts on the other's database.
    db.app_id("058cf8edff480ca1"),
    idempotency_sql.create_table,
    db.step(
      "create_workshop",
      "create table workshop (id bigserial primary key, name text not null)",
    ),
    db.step(
      "create_account",
      """
        create table account (
          id bigserial primary key,
          name text not null,
          role text not null,
          workshop_id bigint references workshop,
          token_hash bytea unique,
          constraint attendant_has_workshop check ((role = 'attendant') = (workshop_id is not null)));
        insert into account (name, role) values ('admin', 'manager')
        """,
    ),
    db.step(
      "create_product",
      """
        create table product (
          id bigserial primary key,
          sku text not null unique,
          family text not null,
          diameter_mm numeric(7, 3) not null,
          min_diameter_mm numeric(7, 3) not null,
          loss_mm numeric(7, 3) not null check (loss_mm > 0),
          price numeric(8, 2) not null check (price >= 0),
          regrind_price numeric(8, 2) not null check (regrind_price >= 0),
          regrind_days integer not null check (regrind_days > 0),
          is_offered boolean not null default true,
          check (0 < min_diameter_mm and min_diameter_mm <= diameter_mm));
        create index product_by_family on product (family)
        """,
    ),
    db.step(
      "create_job",
      """
        create table job (
          id bigserial primary key,
          workshop_id bigint not null references workshop,
          name text not null,
          family text not null,
          min_diameter_mm numeric(7, 3) not null,
          max_diameter_mm numeric(7, 3) not null,
          parts_per_day integer not null check (parts_per_day > 0),
          parts_per_cutter integer not null check (parts_per_cutter > 0),
          is_active boolean not null default true,
          check (0 < min_diameter_mm and min_diameter_mm <= max_diameter_mm),
          unique (workshop_id, id))
        """,
    ),
    db.step(
      "create_delivery",
      """
        create table delivery (
          id bigserial primary key,
          workshop_id bigint not null references workshop,
          product_id bigint not null references product,
          quantity integer not null check (quantity > 0),
          cost numeric(11, 2) not null,
          delivered_at timestamptz not null default now(),
          unique (workshop_id, id))
        """,
    ),
    db.step(
      "create_cutter",
      """
        create table cutter (
          id bigserial primary key,
          workshop_id bigint not null,
          delivery_id bigint not null,
          product_id bigint not null references product,
          diameter_mm numeric(7, 3) not null check (diameter_mm > 0),
          state text not null default 'in_stock',
          is_worn boolean not null default false,
          regrinds integer not null default 0,
          job_id bigint,
          issued_on date,
          batch_id bigint,
          due_on date,
          expected_mm numeric(7, 3),
          unique (workshop_id, id),
          foreign key (workshop_id, delivery_id) references delivery (workshop_id, id),
          foreign key (workshop_id, job_id) references job (workshop_id, id),
          constraint known_state check (state in ('in_stock', 'in_use', 'away', 'scrapped')),
          constraint issued_while_in_use check ((state = 'in_use') = (issued_on is not null)),
          constraint in_batch_while_away check (
            num_nonnulls(batch_id, due_on, expected_mm) = case state when 'away' then 3 else 0 end));
        create index cutter_by_delivery on cutter (delivery_id);
        create index cutter_by_state on cutter (workshop_id, state, id);
        create index cutter_by_job on cutter (job_id)
        """,
    ),
    db_rules.always(
      "every_cutter_is_accounted_for",
      "delivery",
      "quantity = (select count(*) from cutter where delivery_id = delivery.id)",
    ),
    db_rules.on_update("diameter_never_increases", "cutter", "new.diameter_mm <= old.diameter_mm"),
    db_rules.on_update("scrapped_is_final", "cutter", "old.state <> 'scrapped'"),
    db_rules.always(
      "cutter_in_use_fits_its_job",
      "cutter",
      """
        state <> 'in_use' or exists (
          select 1 from job
          where job.id = cutter.job_id
            and cutter.diameter_mm between job.min_diameter_mm and job.max_diameter_mm)
        """,
    ),
    db.step(
      "create_event",
      """
        create table event (
          id bigserial primary key,
          workshop_id bigint not null,
          cutter_id bigint not null,
          kind text not null,
          at timestamptz not null,
          account_id bigint not null,
          diameter_mm numeric(7, 3) not null,
          job_id bigint,
          batch_id bigint,
          parts integer check (parts >= 0),
          cost numeric(8, 2),
          reason text,
          foreign key (workshop_id, cutter_id) references cutter (workshop_id, id),
          foreign key (workshop_id, job_id) references job (workshop_id, id));
        create index event_by_cutter on event (workshop_id, cutter_id, id)
        """,
    ),
    db.step(
      "create_batch",
      """
        create table batch (
          id bigserial primary key,
          workshop_id bigint not null references workshop,
          sent_on date not null,
          unique (workshop_id, id));
        alter table cutter add foreign key (workshop_id, batch_id) references batch (workshop_id, id);
        alter table event add foreign key (workshop_id, batch_id) references batch (workshop_id, id);
        create index cutter_away on cutter (id) where state = 'away'
        """,
    ),
    db.step(
      "admin_has_no_stored_token",
      """
        update account set token_hash = null where id = 1;
        alter table account add constraint admin_has_no_stored_token
          check (id <> 1 or token_hash is null)
        """,
    ).ignorable(),
    db.step(
      "add_lead_days",
      "alter table product add lead_days integer not null default 0 check (lead_days >= 0)",
    ),
    db.step(
      "create_purchase_order",
      """
        create table purchase_order (
          id bigserial primary key,
          workshop_id bigint not null references workshop,
          product_id bigint not null references product,
          quantity integer not null check (quantity > 0),
          price numeric(8, 2) not null check (price >= 0),
          due_on date not null,
          outstanding integer not null check (outstanding >= 0),
          delivered integer not null default 0 check (delivered >= 0),
          cancelled integer not null default 0 check (cancelled >= 0),
          unique (workshop_id, id),
          constraint order_adds_up check (outstanding + delivered + cancelled = quantity));
        create index purchase_order_open on purchase_order (workshop_id, id) where outstanding > 0
        """,
    ),
    db.step(
      "add_delivery_order",
      """
        alter table delivery add order_id bigint,
          add foreign key (workshop_id, order_id) references purchase_order (workshop_id, id);
        create index delivery_by_order on delivery (order_id)
        """,
    ),
    db_rules.always(
      "order_matches_its_deliveries",
      "purchase_order",
      """
        delivered = (
          select coalesce(sum(delivery.quantity), 0) from delivery
          where delivery.order_id = purchase_order.id)
        """,
    ),
    db_rules.on_update("closed_order_is_final", "purchase_order", "old.outstanding > 0"),

    // Earlier builds kept no dates, so a job that's already stopped is taken to have run until
    // yesterday.
    db.step(
      "create_stint",
      """
        create table stint (
          id bigserial primary key,
          workshop_id bigint not null,
          job_id bigint not null,
          parts_per_day integer not null check (parts_per_day > 0),
          is_active boolean not null,
          ended_on date not null,
          foreign key (workshop_id, job_id) references job (workshop_id, id));
        create index stint_by_job on stint (workshop_id, job_id, ended_on);
        insert into stint (workshop_id, job_id, parts_per_day, is_active, ended_on)
        select workshop_id, id, parts_per_day, true, (now() at time zone 'UTC')::date - 1
        from job where not is_active
        """,
    ),
  ]
}
