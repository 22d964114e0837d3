#!/usr/bin/env python3
"""Sends large batches from a busy workshop, through the built server, with a distant database."""
import datetime
import os
import socket
import threading
import time
from concurrent.futures import ThreadPoolExecutor
from decimal import Decimal
from urllib.parse import urlsplit

import service
from service import call

SHOP = "/workshops/1"


class Relay:
    """Passes the server's connections on to the database, and makes each reply `delay` late."""

    def __init__(self, database_url):
        self.delay = 0
        self.database = urlsplit(database_url)
        self.listener = socket.create_server(("127.0.0.1", 0))
        login = self.database.netloc.rpartition("@")[0]
        port = self.listener.getsockname()[1]
        self.url = self.database._replace(netloc=f"{login}@127.0.0.1:{port}").geturl()
        threading.Thread(target=self.serve, daemon=True).start()

    def serve(self):
        while True:
            near, _ = self.listener.accept()
            far = socket.create_connection((self.database.hostname, self.database.port))
            for ends in [(near, far, False), (far, near, True)]:
                threading.Thread(target=self.carry, args=ends, daemon=True).start()

    def carry(self, source, target, is_reply):
        target.setsockopt(socket.IPPROTO_TCP, socket.TCP_NODELAY, 1)
        try:
            while data := source.recv(65536):
                if is_reply:
                    time.sleep(self.delay)
                target.sendall(data)
            target.shutdown(socket.SHUT_WR)
        except OSError:
            pass  # The server has been stopped.


def issue(cutter):
    call("POST", f"{SHOP}/cutters/{cutter}/issue", {"job_id": 1})


def stock_workshop():
    """Returns the ids of 1,300 worn cutters, and of 200 sharp ones that lie among them."""
    call("POST", "/workshops", {"name": "Acme"}, 201)
    call("POST", "/products", {
        "sku": "EM12", "family": "end mill", "diameter_mm": 12, "min_diameter_mm": 11,
        "loss_mm": 0.2, "price": 60, "regrind_price": 15, "regrind_days": 2}, 201)
    call("POST", f"{SHOP}/jobs", {
        "name": "slot", "family": "end mill", "min_diameter_mm": 11, "max_diameter_mm": 12,
        "parts_per_day": 10, "parts_per_cutter": 100}, 201)
    ids = []
    for quantity in [1000, 500]:
        body = {"product_id": 1, "quantity": quantity}
        ids += call("POST", f"{SHOP}/deliveries", body, 201)["cutter_ids"]
    sharp = ids[::7][:200]
    worn = sorted(set(ids) - set(sharp))
    for cutter in worn:
        issue(cutter)
        call("POST", f"{SHOP}/cutters/{cutter}/return", {"parts": 100, "is_worn": True})
    return worn, sharp


def keep_issuing(cutters, done):
    for cutter in cutters:
        issue(cutter)
        if done.wait(2):
            return


def in_two_days():
    return str(datetime.datetime.now(datetime.timezone.utc).date() + datetime.timedelta(days=2))


def send_in_time(cutters, key):
    started, due_on = time.monotonic(), in_two_days()
    batch = call("POST", f"{SHOP}/batches", {"cutter_ids": cutters}, 201, key)
    seconds = time.monotonic() - started
    print(f"a batch of {len(cutters)}: {seconds:.2f} s")
    assert seconds < 5
    assert all(cutter["due_on"] in (due_on, in_two_days()) for cutter in batch["cutters"])
    return batch


def check(relay):
    worn, sharp = stock_workshop()
    relay.delay = 0.002
    done = threading.Event()
    with ThreadPoolExecutor() as pool:
        issuing = pool.submit(keep_issuing, sharp[:-1], done)
        try:
            refused = call("POST", f"{SHOP}/batches", {"cutter_ids": worn[:999] + sharp[-1:]}, 409)
            assert refused["code"] == "not_worn"
            assert call("GET", f"{SHOP}/inventory")["away"] == 0
            batches = [send_in_time(worn[:1000], "first"), send_in_time(worn[1000:], "second")]
            assert call("POST", f"{SHOP}/batches", {"cutter_ids": worn[:1000]}, 201, "first") == batches[0]
        finally:
            done.set()
        issuing.result()

    relay.delay = 0
    assert [cutter["id"] for batch in batches for cutter in batch["cutters"]] == worn
    for batch in batches:
        for cutter in batch["cutters"]:
            path = f"{SHOP}/cutters/{cutter['id']}"
            assert call("GET", path) == cutter
            assert (cutter["state"], cutter["expected_mm"]) == ("away", Decimal("11.8"))
            lines = call("GET", f"{path}/history")["items"]
            assert [line["kind"] for line in lines] == ["issued", "returned", "sent"]
            assert lines[2]["batch_id"] == cutter["batch_id"] == batch["id"]


relay = Relay(os.environ["DATABASE_URL"])
with service.running(relay.url):
    check(relay)
