#!/usr/bin/env python3
"""Fills a team's quota, and kills the server while it fits that. Then fills it again with the
model that takes the most memory. It needs about 3 GB of disk.

Run it in an empty folder, with the built program's path in PROGRAM, and with PORT and URL set."""
import json
import os
import random
import sys
import time

sys.path.insert(0, os.path.join(os.path.dirname(os.path.abspath(__file__)), "../test/support"))
from service import Model, Server, call, distinct_batches, new_pipeline, noisy_samples

rng = random.Random(1)
batch = json.dumps({"samples": noisy_samples(rng, 250, 1_000), "refit": False}).encode()
small_batch = {"samples": noisy_samples(rng, 1, 2)}

with Server():
    key = new_pipeline("ann")
    full, other = Model(key, 1_000), Model(key, 2)
    for _ in range(400):
        full.post("/batches", batch, 201)
    other.post("/batches", small_batch, 409)
    full.post("/refit", status=202)
    time.sleep(1)
    assert full.get()["status"] == "fitting"

with Server() as server:
    full.await_fit(600)
    rows = [line.split(",") for line in full.get("/reliability.csv").splitlines()[1:]]
    assert sum(int(row[3]) for row in rows) == 100_000_000
    assert sum(int(row[4]) for row in rows) == 100_000

    # A withdrawal makes room for just as much again.
    full.delete(f"/batches/{full.get('/batches')['batches'][200]['batch']}")
    full.post("/batches", batch, 201)
    other.post("/batches", small_batch, 409)
    full.await_fit(600)
    assert full.get()["latest_fit"] == 2

    # The highest floor leaves nothing to share, so each class has one row. The last batch is still
    # held back.
    full.put("/floor", {"floor": 1_000})
    full.await_fit(600)
    rows = [line.split(",") for line in full.get("/reliability.csv").splitlines()[1:]]
    assert [(row[3], row[5]) for row in rows] == [("99750", "1000")] * 1_000

    call("DELETE", full.path, token=key, status=204)
    other.post("/batches", small_batch, 201)
    other.await_fit()

    call("DELETE", other.path, token=key, status=204)
    largest = Model(key, 20)
    for body in distinct_batches(rng, 400, 20):
        largest.post("/batches", body, 201)
    largest.post("/refit", status=202)
    largest.await_fit(600)
    assert largest.get()["fitted_samples"] == 5_000_000
    server.stop_cleanly()
