// The database keeps the rules by itself, so these send it what no route would.
import keys
import sql
import server/scenarios
import server/test_db
import ./main
import ./scenes { stocked_shop, with_server }

with scenarios, Keys, keys.KeyChecks = scenes.fake_keys()

fn is_saved(statement: Sql) -> Bool {
  with db.Pool = db.new_pool(), db.Db = test_db.of_scene() {
    db.transaction(tx => tx.execute(db.unchecked(statement))) catch _ { return false }
  }

  true
}

test "the database refuses a cutter that grows" {
  with_server(() => {
    _ = stocked_shop()
    expect is_saved("update cutter set diameter_mm = 11.9")
    expect not is_saved("update cutter set diameter_mm = 11.901")
  })
}

test "the database refuses a cutter in use outside its job's range" {
  with_server(() => {
    _ = stocked_shop()
    expect is_saved("update cutter set diameter_mm = 11.799 where id = 2")
    expect is_saved(
      "update cutter set state = 'in_use', job_id = 1, issued_on = now() where id = 1"
    )
    expect not is_saved(
      "update cutter set state = 'in_use', job_id = 1, issued_on = now() where id = 2"
    )
    expect not is_saved("update job set max_diameter_mm = 11.999")
  })
}

test "the database refuses a job whose smallest size is above its largest" {
  with_server(() => {
    _ = stocked_shop()
    expect is_saved("update job set min_diameter_mm = 12")
    expect not is_saved("update job set min_diameter_mm = 12.001")
  })
}

test "the database refuses to lose a cutter, invent one or bring one back" {
  with_server(() => {
    _ = stocked_shop()
    expect not is_saved("delete from cutter where id = 1")
    expect not is_saved("update cutter set state = 'lost'")
    expect not is_saved("""
      insert into cutter (workshop_id, delivery_id, product_id, diameter_mm) values (1, 1, 1, 12)
      """)
    expect is_saved("update cutter set state = 'scrapped'")
    expect not is_saved("update cutter set state = 'in_stock'")
  })
}

test "the database refuses to tie one workshop's cutter to another's job or history" {
  with_server(() => {
    (acme, bolt) = (stocked_shop(), scenes.add_shop("Bolt"))
    acme.wear_out([1])
    expect scenes.created(bolt.add_job(11, 12)) == 2
      and bolt.deliver(1, 1).int_at("cutter_ids.0") == 4
    expect is_saved("update cutter set job_id = 2 where id = 4")
    expect not is_saved("update cutter set job_id = 2 where id = 1")
    expect not is_saved("update cutter set workshop_id = 2 where id = 3")
    expect is_saved("update event set cutter_id = 2")
    expect not is_saved("update event set cutter_id = 4")
  })
}

test "the database refuses an order that doesn't add up, match its deliveries or stay closed" {
  with_server(() => {
    (acme, bolt) = (stocked_shop(), scenes.add_shop("Bolt"))
    _ = (scenes.created(acme.order(1, 5)), scenes.created(acme.deliver_order(1, 2)))
    expect not is_saved("update purchase_order set outstanding = 2")
    expect not is_saved("update purchase_order set outstanding = -1, cancelled = 4")
    expect not is_saved("update purchase_order set outstanding = 2, delivered = 3")
    expect not is_saved("update delivery set order_id = 1")
    expect not is_saved("update delivery set order_id = null")

    _ = scenes.created(bolt.deliver(1, 2))
    expect not is_saved("update delivery set order_id = case id when 3 then 1 end")
    expect is_saved("update purchase_order set outstanding = 0, cancelled = 3")
    expect not is_saved("update purchase_order set outstanding = 3, cancelled = 0")
  })
}

test "a token that an earlier build stored for the admin is ended, and nobody else's is" {
  steps = Migrations.steps[..14]
  inserts: [Sql] = [
    "insert into account (name, role) values ('meg', 'manager')",
    "update account set token_hash = sha256(convert_to(repeat(id::text, 32), 'utf8'))",
  ]

  test_db.run(main.main, steps, inserts: inserts, () => {
    expect scenes.with_token("admin", "1".repeat(32)).get("/accounts").status() == 401
    expect scenes.with_token("meg", "2".repeat(32)).get("/accounts").status() == 200
    expect not is_saved("update account set token_hash = sha256('again') where id = 1")
  })
}

test "a product that an earlier build stored has no lead time" {
  inserts: [Sql] = [
    """
      insert into product
        (sku, family, diameter_mm, min_diameter_mm, loss_mm, price, regrind_price, regrind_days)
      values ('EM12', 'end mill', 12, 11, 0.2, 60, 15, 7)
      """,
  ]

  test_db.run(main.main, Migrations.steps[..15], inserts: inserts, () => {
    expect scenes.admin().get("/products").int_at("items.0.lead_days") == 0
  })
}

test "the days before an upgrade were worked at the rate that it finds, even if the job is stopped" {
  inserts: [Sql] = [
    """
      insert into product
        (sku, family, diameter_mm, min_diameter_mm, loss_mm, price, regrind_price, regrind_days)
      values ('EM12', 'end mill', 12, 11, 0.2, 60, 15, 2);
      insert into workshop (name) values ('Acme');
      insert into job (workshop_id, name, family, min_diameter_mm, max_diameter_mm, parts_per_day,
        parts_per_cutter, is_active)
      values (1, 'slot', 'end mill', 11, 12, 10, 100, true),
        (1, 'bore', 'end mill', 11, 12, 10, 100, false);
      with delivered as (
        insert into delivery (workshop_id, product_id, quantity, cost) values (1, 1, 2, 120))
      insert into cutter (workshop_id, delivery_id, product_id, diameter_mm, state, job_id, issued_on)
      select 1, 1, 1, 12, 'in_use', id, '2027-02-25' from job
      """,
  ]

  // Both have worked four days by the upgrade, and the first works two more.
  test_db.run(main.main, Migrations.steps[..20], inserts: inserts, () => {
    acme = scenes.Shop { id: 1, path: "/workshops/1", attendant: scenes.admin() }
    scenarios.move_clock(24h * 2)
    for job_id in [1, 2] {
      expect acme.change_job(job_id, `{"parts_per_day":5,"is_active":true}`).status() == 200
    }

    forecast = acme.get("/forecast?days=90")
    expect forecast.text_at("jobs.0.runs_out_on") == "2027-03-11"
    expect forecast.text_at("jobs.1.runs_out_on") == "2027-03-15"
  })
}

test "a blank reason that an earlier build stored can still be read" {
  with_server(() => {
    acme = stocked_shop()
    expect acme.scrap(1).status() == 200 and is_saved("update event set reason = ' '")
    expect acme.get("/cutters/1/history").text_at("items.0.reason") == " "
  })
}
