#!/usr/bin/env python3
"""Sends the largest requests, fills the largest model, and fits a small batch during its refit."""
import json
import os
import random
import sys

sys.path.insert(0, os.path.join(os.path.dirname(os.path.abspath(__file__)), "support"))
from service import Model, Server, new_pipeline, noisy_samples

MAX_SCORES = 250_000
rng = random.Random(1)


def check_largest_requests(key, classes):
    model, samples = Model(key, classes), noisy_samples(rng, MAX_SCORES // classes, classes)
    vectors = [sample["scores"] for sample in samples]
    model.post("/batches", {"samples": samples + samples[:1]}, 413)
    model.post("/batches", {"samples": samples}, 201)
    model.await_fit()

    model.post("/calibrate", {"vectors": vectors + vectors[:1]}, 413)
    results = model.post("/calibrate", {"vectors": vectors})["results"]
    assert len(results) == len(vectors)
    assert all(sum(result["probabilities"]) == 1_000_000 for result in results)
    check_table_totals(model, len(samples), classes)


def check_table_totals(model, sample_count, classes):
    rows = [line.split(",") for line in model.get("/reliability.csv").splitlines()[1:]]
    assert sum(int(row[3]) for row in rows) == sample_count * classes
    assert sum(int(row[4]) for row in rows) == sample_count


def check_small_batch_goes_first(big_key, small_key):
    # The big team has more models to refit than there are workers, and the first is full.
    batch = json.dumps({"samples": noisy_samples(rng, 125_000, 2), "refit": False}).encode()
    backlog = [Model(big_key, 2) for _ in range(6)]
    for model, batch_count in zip(backlog, [40, 8, 8, 8, 8, 8]):
        for _ in range(batch_count):
            model.post("/batches", batch, 201)
    backlog[0].post("/batches", {"samples": noisy_samples(rng, 1, 2)}, 409)

    small = Model(small_key, 3)
    for model in backlog:
        model.post("/refit", status=202)
    small.post("/batches", {"samples": noisy_samples(rng, 50, 3)}, 201)
    small.await_fit()
    assert all(model.get()["status"] == "fitting" for model in backlog[1:]), "the small batch waited"

    for model in backlog:
        model.await_fit()
    check_table_totals(backlog[0], 5_000_000, 2)


with Server() as server:
    ann, bo = new_pipeline("ann"), new_pipeline("bo")
    check_largest_requests(ann, 2)
    check_largest_requests(ann, 1_000)
    check_small_batch_goes_first(ann, bo)
    server.stop_cleanly()
