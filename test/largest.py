#!/usr/bin/env python3
"""Fills a workshop to its quotas through the built server, and checks its forecast and its plan."""
import random
from collections import Counter

import service
from service import call


def add_product(number):
    return call("POST", "/products", {
        "sku": f"EM{number}", "family": "end mill", "diameter_mm": (10_000 + 20 * number) / 1000,
        "min_diameter_mm": 5, "loss_mm": 0.1, "price": 50 + number % 7, "regrind_price": 15,
        "regrind_days": 1 + number % 60,
    }, 201)["id"]


def add_job(shop, smallest, largest, parts_per_day):
    return call("POST", f"{shop}/jobs", {
        "name": "slot", "family": "end mill", "min_diameter_mm": smallest / 1000,
        "max_diameter_mm": largest / 1000, "parts_per_day": parts_per_day, "parts_per_cutter": 100,
    }, 201)


def check():
    rng = random.Random(1)
    shop = "/workshops/%d" % call("POST", "/workshops", {"name": "Acme"}, 201)["id"]
    products = [add_product(number) for number in range(451)]

    # Ranges that overlap, and about as much work as there are cutters, make the longest searches.
    jobs = [add_job(shop, 5000, 20_000, 1)]
    for _ in range(199):
        smallest = rng.randrange(9000, 19_000)
        jobs.append(add_job(shop, smallest, smallest + rng.randrange(100, 3000), rng.randrange(20, 95)))

    def deliver(product, quantity, status=201):
        return call("POST", f"{shop}/deliveries", {"product_id": product, "quantity": quantity}, status)

    ids = deliver(products[0], 1000)["cutter_ids"]
    for product in products[1:]:
        ids += deliver(product, 20)["cutter_ids"]
    assert deliver(products[0], 1, 409)["code"] == "quota"

    worn = rng.sample(ids, 1300)
    for cutter in worn:
        call("POST", f"{shop}/cutters/{cutter}/issue", {"job_id": jobs[0]["id"]})
        call("POST", f"{shop}/cutters/{cutter}/return", {"parts": 100, "is_worn": True})
    call("POST", f"{shop}/batches", {"cutter_ids": worn[:1000]}, 201)

    assert call("GET", f"{shop}/inventory") == {
        "supplied": 10_000, "in_stock": 9000, "in_use": 0, "away": 1000, "scrapped": 0,
        "on_order": 0}
    assert call("GET", f"{shop}/costs")["parts"] == 130_000
    sizes = call("GET", f"{shop}/forecast?days=90")["sizes"]
    assert [sum(size[key] for size in sizes) for key in ("sharp", "away", "worn")] == [8700, 1000, 300]

    plan = call("GET", f"{shop}/plan?days=90")
    issued = [issue["cutter_id"] for issue in plan["issues"]]
    assert len(issued) == len(set(issued))
    by_id = {job["id"]: job for job in jobs}
    for coverage in plan["jobs"]:
        job_id = coverage["job_id"]
        if by_id[job_id]["max_diameter_mm"] < 10:  # No new cutter is that small.
            assert coverage["runs_out_on"] == plan["from"]
            continue
        own = sum(issue["job_id"] == job_id for issue in plan["issues"])
        bought = sum(line["quantity"] for line in plan["purchases"] if line["job_id"] == job_id)
        assert own + bought == coverage["cutters_on_time"] == coverage["cutters_needed"]

    regrinds = [line for batch in plan["regrind_batches"] for line in batch["cutters"]]
    assert regrinds
    for line in regrinds:
        job = by_id[line["job_id"]]
        assert job["min_diameter_mm"] <= line["expected_mm"] <= job["max_diameter_mm"]

    # With far more work than cutters, and none to buy, the most cutters move to earlier needs.
    for product in products:
        call("PATCH", f"/products/{product}", {"is_offered": False})
    for job in jobs:
        call("PATCH", f"{shop}/jobs/{job['id']}", {"parts_per_day": 3 * job["parts_per_day"]})
    forecast = call("GET", f"{shop}/forecast?days=90")
    plan = call("GET", f"{shop}/plan?days=90")
    assert not plan["purchases"]
    on_time = [sum(job["cutters_on_time"] for job in it["jobs"]) for it in (forecast, plan)]
    assert 8700 <= on_time[0] <= on_time[1] <= len(plan["issues"]) <= 10_000

    # The dearer a product, the sooner it comes, so each job has many to choose from.
    for number, product in enumerate(products):
        lead_days = 1 + number % 60
        call("PATCH", f"/products/{product}", {
            "is_offered": True, "lead_days": lead_days, "price": 2000 - 30 * lead_days})
    check_waiting(shop, jobs)

    # Another workshop has the same jobs, and the whole of its quota on order.
    shop = "/workshops/%d" % call("POST", "/workshops", {"name": "Bolt"}, 201)["id"]
    jobs = [add_job(shop, int(1000 * job["min_diameter_mm"]), int(1000 * job["max_diameter_mm"]),
                    2 * job["parts_per_day"]) for job in jobs]

    def order(product, quantity, status=201):
        return call("POST", f"{shop}/orders", {"product_id": product, "quantity": quantity}, status)

    orders = [order(products[0], 1000)] + [order(product, 20) for product in products[1:]]
    assert order(products[0], 1, 409)["code"] == "quota"
    assert sum(size["on_order"] for size in call("GET", f"{shop}/forecast?days=90")["sizes"]) == 10_000
    plan = check_waiting(shop, jobs)
    for it in orders:
        drawn = sum(line["quantity"] for line in plan["from_orders"] if line["order_id"] == it["id"])
        assert drawn <= it["outstanding"]

    # Some of these take about a request's usual share of the CPU, and run out of it as they reply.
    for days in range(20, 91, 2):
        assert call("GET", f"{shop}/plan?days={days}")["days"] == days

    delivery = call("POST", f"{shop}/orders/{orders[0]['id']}/deliveries", {"quantity": 1000}, 201)
    assert len(delivery["cutter_ids"]) == 1000
    assert call("GET", f"{shop}/inventory")["on_order"] == 9000

    check_new_range(shop, jobs[0], delivery["cutter_ids"])
    check_new_workshop(rng)


def check_new_range(shop, job, cutters):
    """Changes the range of a job that has a whole delivery of 10 mm cutters in use."""
    for cutter in cutters:
        call("POST", f"{shop}/cutters/{cutter}/issue", {"job_id": job["id"]})
    path = f"{shop}/jobs/{job['id']}"
    assert call("PATCH", path, {"min_diameter_mm": 10.001}, 409)["code"] == "out_of_range"
    assert call("PATCH", path, {"min_diameter_mm": 10, "max_diameter_mm": 10}) == {
        **job, "min_diameter_mm": 10, "max_diameter_mm": 10}
    sizes = call("GET", f"{shop}/forecast?days=90")["sizes"]
    assert [size["diameter_mm"] for size in sizes if job["id"] in size["job_ids"]] == [10]


def check_new_workshop(rng):
    """Follows the plan of a workshop whose jobs have all run out, and mostly want the same sizes."""
    shop = "/workshops/%d" % call("POST", "/workshops", {"name": "Cog"}, 201)["id"]
    jobs = [add_job(shop, rng.randrange(5000, 14_000), rng.randrange(15_000, 20_000), 55)
            for _ in range(200)]
    first = check_waiting(shop, jobs)
    assert all(coverage["runs_out_on"] == first["from"] for coverage in first["jobs"])
    quantities = Counter()
    for line in first["purchases"]:
        quantities[line["product_id"]] += line["quantity"]
    for product, total in quantities.items():
        for done in range(0, total, 1000):
            body = {"product_id": product, "quantity": min(total - done, 1000)}
            call("POST", f"{shop}/orders", body, 201)
    assert call("GET", f"{shop}/inventory")["on_order"] == 10_000
    second = check_waiting(shop, jobs)
    assert not second["purchases"] and second["jobs"] == first["jobs"]

    # With far more work, each of those cutters is wanted by an unmet need of most of the jobs.
    for job in jobs:
        call("PATCH", f"{shop}/jobs/{job['id']}", {"parts_per_day": 20_000})
    check_waiting(shop, jobs)
    forecast = call("GET", f"{shop}/forecast?days=90")
    assert sum(coverage["cutters_on_time"] for coverage in forecast["jobs"]) == 10_000


def check_waiting(shop, jobs):
    """Checks that each job that can buy gets all that it needs, though some run out."""
    assert call("GET", f"{shop}/forecast")["days"] == 67
    plan = call("GET", f"{shop}/plan?days=90")
    assert any("runs_out_on" in coverage for coverage in plan["jobs"])
    given = Counter(issue["job_id"] for issue in plan["issues"])
    for line in plan["purchases"] + plan["from_orders"]:
        given[line["job_id"]] += line["quantity"]
    for job, coverage in zip(jobs, plan["jobs"]):
        assert job["max_diameter_mm"] < 10 or given[job["id"]] == coverage["cutters_needed"]
    return plan


with service.running():
    check()
