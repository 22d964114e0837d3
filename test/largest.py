#!/usr/bin/env python3
"""Fills workshops to their quotas through the built server, and checks their forecasts and plans."""
import random
from collections import Counter

import service
from service import call


class Workshop:
    def __init__(self, name):
        self.path = "/workshops/%d" % call("POST", "/workshops", {"name": name}, 201)["id"]
        self.jobs = []  # as they were added

    def get(self, path):
        return call("GET", self.path + path)

    def post(self, path, body, status=201):
        return call("POST", self.path + path, body, status)

    def add_job(self, smallest, largest, parts_per_day):
        """The sizes are in thousandths of a millimeter."""
        self.jobs.append(self.post("/jobs", {
            "name": "slot", "family": "end mill", "min_diameter_mm": smallest / 1000,
            "max_diameter_mm": largest / 1000, "parts_per_day": parts_per_day,
            "parts_per_cutter": 100}))

    def change_job(self, job, changes, status=200):
        return call("PATCH", f"{self.path}/jobs/{job['id']}", changes, status)

    def deliver(self, product, quantity, status=201):
        return self.post("/deliveries", {"product_id": product, "quantity": quantity}, status)

    def order(self, product, quantity, status=201):
        return self.post("/orders", {"product_id": product, "quantity": quantity}, status)

    def issue(self, cutter, job):
        self.post(f"/cutters/{cutter}/issue", {"job_id": job["id"]}, 200)


def add_product(number):
    return call("POST", "/products", {
        "sku": f"EM{number}", "family": "end mill", "diameter_mm": (10_000 + 20 * number) / 1000,
        "min_diameter_mm": 5, "loss_mm": 0.1, "price": 50 + number % 7, "regrind_price": 15,
        "regrind_days": 1 + number % 60,
    }, 201)["id"]


def can_buy(job):
    return job["max_diameter_mm"] >= 10  # No new cutter is smaller.


def discontinue(products):
    for product in products:
        call("PATCH", f"/products/{product}", {"is_offered": False})


def offer_with_lead_times(products):
    """The dearer a product, the sooner it comes, so each job has many to choose from."""
    for number, product in enumerate(products):
        lead_days = 1 + number % 60
        call("PATCH", f"/products/{product}", {
            "is_offered": True, "lead_days": lead_days, "price": 2000 - 30 * lead_days})


def stocked_workshop(products, rng):
    """Returns one with 200 jobs and 10,000 cutters, of which 1,000 are away and 300 are worn."""
    shop = Workshop("Acme")

    # Ranges that overlap, and about as much work as there are cutters, make the longest searches.
    shop.add_job(5000, 20_000, 1)
    for _ in range(199):
        smallest = rng.randrange(9000, 19_000)
        shop.add_job(smallest, smallest + rng.randrange(100, 3000), rng.randrange(20, 95))

    ids = shop.deliver(products[0], 1000)["cutter_ids"]
    for product in products[1:]:
        ids += shop.deliver(product, 20)["cutter_ids"]
    assert shop.deliver(products[0], 1, 409)["code"] == "quota"

    worn = rng.sample(ids, 1300)
    for cutter in worn:
        shop.issue(cutter, shop.jobs[0])
        shop.post(f"/cutters/{cutter}/return", {"parts": 100, "is_worn": True}, 200)
    shop.post("/batches", {"cutter_ids": worn[:1000]})
    return shop


def workshop_on_order(products, like):
    """Returns one with the same jobs at twice the rate, and its orders, which fill its quota."""
    shop = Workshop("Bolt")
    for job in like.jobs:
        shop.add_job(int(1000 * job["min_diameter_mm"]), int(1000 * job["max_diameter_mm"]),
                     2 * job["parts_per_day"])

    orders = [shop.order(products[0], 1000)] + [shop.order(product, 20) for product in products[1:]]
    assert shop.order(products[0], 1, 409)["code"] == "quota"
    return shop, orders


def bare_workshop(rng):
    """Returns one with no cutters, whose jobs mostly want the same sizes."""
    shop = Workshop("Cog")
    for _ in range(200):
        shop.add_job(rng.randrange(5000, 14_000), rng.randrange(15_000, 20_000), 55)
    return shop


def check_counts(shop):
    assert shop.get("/inventory") == {
        "supplied": 10_000, "in_stock": 9000, "in_use": 0, "away": 1000, "scrapped": 0,
        "on_order": 0}
    assert shop.get("/costs")["parts"] == 130_000
    sizes = shop.get("/forecast?days=90")["sizes"]
    assert [sum(size[key] for size in sizes) for key in ("sharp", "away", "worn")] == [8700, 1000, 300]


def check_plan_without_lead_times(shop):
    plan = shop.get("/plan?days=90")
    issued = [issue["cutter_id"] for issue in plan["issues"]]
    assert len(issued) == len(set(issued))
    by_id = {job["id"]: job for job in shop.jobs}
    for coverage in plan["jobs"]:
        job_id = coverage["job_id"]
        if not can_buy(by_id[job_id]):
            assert coverage["runs_out_on"] == plan["from"]
            continue
        own = sum(issue["job_id"] == job_id for issue in plan["issues"])
        bought = sum(line["quantity"] for line in plan["purchases"] if line["job_id"] == job_id)
        assert own + bought == coverage["cutters_on_time"] == coverage["cutters_needed"]

    regrinds = [line for batch in plan["regrind_batches"] for line in batch["cutters"]]
    assert regrinds
    for line in regrinds:
        job = by_id[line["job_id"]]
        assert job["min_diameter_mm"] <= line["expected_mm"] <= job["max_diameter_mm"]


def check_shortage(shop):
    """With far more work than cutters, and none to buy, the most cutters move to earlier needs."""
    for job in shop.jobs:
        shop.change_job(job, {"parts_per_day": 3 * job["parts_per_day"]})
    forecast, plan = shop.get("/forecast?days=90"), shop.get("/plan?days=90")
    assert not plan["purchases"]
    on_time = [sum(job["cutters_on_time"] for job in it["jobs"]) for it in (forecast, plan)]
    assert 8700 <= on_time[0] <= on_time[1] <= len(plan["issues"]) <= 10_000


def check_waiting(shop):
    """Checks that each job that can buy gets all that it needs, though some run out."""
    assert shop.get("/forecast")["days"] == 67
    plan = shop.get("/plan?days=90")
    assert any("runs_out_on" in coverage for coverage in plan["jobs"])
    given = Counter(issue["job_id"] for issue in plan["issues"])
    for line in plan["purchases"] + plan["from_orders"]:
        given[line["job_id"]] += line["quantity"]
    for job, coverage in zip(shop.jobs, plan["jobs"]):
        assert not can_buy(job) or given[job["id"]] == coverage["cutters_needed"]
    return plan


def check_orders(shop, orders):
    assert sum(size["on_order"] for size in shop.get("/forecast?days=90")["sizes"]) == 10_000
    plan = check_waiting(shop)
    for it in orders:
        drawn = sum(line["quantity"] for line in plan["from_orders"] if line["order_id"] == it["id"])
        assert drawn <= it["outstanding"]


def check_horizons(shop):
    """Some of these take about a request's usual share of the CPU, and run out of it as they reply."""
    for days in range(20, 91, 2):
        assert shop.get(f"/plan?days={days}")["days"] == days


def check_new_range(shop, order):
    """Changes the range of a job that has the whole of an order of 10 mm cutters in use."""
    cutters = shop.post(f"/orders/{order['id']}/deliveries", {"quantity": 1000})["cutter_ids"]
    assert len(cutters) == 1000
    assert shop.get("/inventory")["on_order"] == 9000

    job = shop.jobs[0]
    for cutter in cutters:
        shop.issue(cutter, job)
    assert shop.change_job(job, {"min_diameter_mm": 10.001}, 409)["code"] == "out_of_range"
    narrowest = {"min_diameter_mm": 10, "max_diameter_mm": 10}
    assert shop.change_job(job, narrowest) == {**job, **narrowest}
    sizes = shop.get("/forecast?days=90")["sizes"]
    assert [size["diameter_mm"] for size in sizes if job["id"] in size["job_ids"]] == [10]


def check_following_a_plan(shop):
    """Orders what the plan says for jobs that have all run out, which fills the quota."""
    first = check_waiting(shop)
    assert all(coverage["runs_out_on"] == first["from"] for coverage in first["jobs"])
    quantities = Counter()
    for line in first["purchases"]:
        quantities[line["product_id"]] += line["quantity"]
    for product, total in quantities.items():
        for done in range(0, total, 1000):
            shop.order(product, min(total - done, 1000))
    assert shop.get("/inventory")["on_order"] == 10_000
    second = check_waiting(shop)
    assert not second["purchases"] and second["jobs"] == first["jobs"]


def check_contested_orders(shop):
    """With far more work, each cutter on order is wanted by an unmet need of most of the jobs."""
    for job in shop.jobs:
        shop.change_job(job, {"parts_per_day": 20_000})
    check_waiting(shop)
    forecast = shop.get("/forecast?days=90")
    assert sum(coverage["cutters_on_time"] for coverage in forecast["jobs"]) == 10_000


def main():
    """The workshops share one catalog, whose terms change twice on the way."""
    rng = random.Random(1)
    products = [add_product(number) for number in range(451)]

    acme = stocked_workshop(products, rng)
    check_counts(acme)
    check_plan_without_lead_times(acme)
    discontinue(products)
    check_shortage(acme)
    offer_with_lead_times(products)
    check_waiting(acme)

    bolt, orders = workshop_on_order(products, like=acme)
    check_orders(bolt, orders)
    check_horizons(bolt)
    check_new_range(bolt, orders[0])

    cog = bare_workshop(rng)
    check_following_a_plan(cog)
    check_contested_orders(cog)


with service.running():
    main()
