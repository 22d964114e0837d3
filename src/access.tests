// These find each route by themselves, including any that's added later.
import keys
import server/access_test { Customer }
import server/db
import server/request_search
import server/scenarios
import server/test_db
import server/two_worlds
import ./scenes { add_person, add_shop, created, offer_product, with_server }

with scenarios, Keys, keys.KeyChecks = scenes.fake_keys()

fn with_catalog(scene: fn()) {
  with_server(() => {
    _ = created(offer_product("EM12"))
    scene()
  })
}

// A workshop with a cutter in each state, and some on order.
fn set_up_workshop(name: Str) -> Customer {
  (shop, grinder) = (add_shop(name), add_person("grinder", "grinder"))
  manager = add_person("manager", "manager")
  job_id = created(shop.add_job(11, 12))
  delivery = shop.deliver(1, 9)
  ids = List.filled_by(9, index => delivery.int_at("cutter_ids.{index}"))
  shop.wear_out(ids[..6] + [ids[7]], job_id)
  _ = created(shop.send(ids[..4]))
  expect shop.regrind(grinder, ids[0], 11.8).status() == 200
  expect shop.reject(grinder, ids[1]).status() == 200
  expect shop.scrap(ids[4]).status() == 200 and shop.issue(ids[6], job_id).status() == 200
  _ = created(shop.add_job(10, 11))
  (open, closed) = (created(shop.order(1, 3)), created(shop.order(1, 2)))
  _ = created(shop.deliver_order(open, 1))
  expect shop.reschedule(open, "2027-06-01").status() == 200 and shop.cancel(closed).status() == 200
  for list in ["/jobs", "/orders", "/cutters", "/cutters/{ids[0]}/history"] {
    expect shop.get("{list}?after={shop.get("{list}?limit=1").text_at("next")}").status() == 200
  }

  // The other callers try this one first, so it comes last.
  _ = created(shop.send([ids[7]]))

  Customer {
    people: [shop.attendant],
    staff: [manager, grinder],
    staff_only: [
      "/accounts/*",
      "GET POST /workshops",
      "POST PATCH /products/*",
      "/grinding",
      "POST PATCH /workshops/:workshop/jobs/*",
      "/workshops/:workshop/deliveries",
      "POST PATCH /workshops/:workshop/orders/*",
      "/workshops/:workshop/cutters/:id/regrind",
      "/workshops/:workshop/cutters/:id/reject",
    ],
    refused: [
      (
        grinder,
        "/* except /healthz /products /grinding /workshops/:workshop/cutters/:id/regrind /workshops/:workshop/cutters/:id/reject",
      ),
      (grinder, "POST /products"),
    ],
  }
}

test "each route keeps workshops apart, and each role to its own work" {
  set_time_limit(5m)
  access_test.run(
    with_catalog,
    set_up_workshop,
    [:shared("GET /products")],
    read_rows: test_db.rows,
  )
}

test "no run of requests breaks one of the database's rules, or gets a 500" (
  seed: request_search.Seed,
) {
  set_time_limit(5m)
  request_search.run(with_catalog, seed, set_up_workshop)
}

// These steps only work once, so the search above can't always try them as someone else.
test "neither a grinder nor another workshop's attendant can return or send a cutter" {
  with_server(() => {
    (acme, bolt) = (scenes.stocked_shop(), add_shop("Bolt"))
    acme.wear_out([1])
    expect acme.issue(2, 1).status() == 200
    for (intruder, status) in [
      (scenes.Shop { ..acme, attendant: add_person("gus", "grinder") }, 403),
      (scenes.Shop { ..acme, attendant: bolt.attendant }, 404),
      (bolt, 404),
    ] {
      expect intruder.send([1]).status() == status and intruder.take_back(2).status() == status
    }

    expect acme.send([1]).status() == 201 and acme.take_back(2).status() == 200
  })
}

// The workshops share a product and a size range, so their counts and sums could mix.
test "ids aside, an attendant can't tell that another workshop has done anything" {
  set_time_limit(5m)
  two_worlds.run(with_catalog, worlds => {
    (acme, bolt) = (add_shop("Acme"), add_shop("Bolt"))
    _ = run_a_shift(bolt)
    _ = worlds.secretly(owner: acme.attendant, outsiders: [bolt.attendant], () => run_a_shift(acme))
    even_out_ids()
  })
}

// Leaves one cutter reground and in use, one away, one in stock and two on order.
fn run_a_shift(shop: scenes.Shop) -> scenarios.Reply {
  job_id = created(shop.add_job(11, 12, parts_per_day: 40))
  delivery = shop.deliver(1, 3)
  ids = List.filled_by(2, index => delivery.int_at("cutter_ids.{index}"))
  shop.wear_out(ids, job_id)
  _ = created(shop.send(ids))
  expect shop.regrind(scenes.admin(), ids[0], 11.8).status() == 200
  expect shop.issue(ids[0], job_id).status() == 200
  _ = created(shop.order(1, 2))
  delivery
}

// All workshops draw their ids from the same counters, so a gap shows how many rows the others have
// added (see README.md). This sets the counters alike in both worlds, so that all else is compared.
fn even_out_ids() {
  with db.Pool = db.new_pool(), db.Db = test_db.of_scene() {
    db.transaction(tx => tx.execute(db.unchecked("""
      select setval(name || '_id_seq', 100)
      from unnest(array['job', 'purchase_order', 'delivery', 'cutter', 'batch', 'event']) as name
      """)))
  }
}
