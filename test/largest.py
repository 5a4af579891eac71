#!/usr/bin/env python3
"""Sends the largest requests, fills the largest model, fits a small batch during its refit, and
withdraws a batch during another."""
import json
import os
import random
import sys
import time

sys.path.insert(0, os.path.join(os.path.dirname(os.path.abspath(__file__)), "support"))
from service import Model, Server, new_pipeline, noisy_samples

MAX_SCORES = 250_000
rng = random.Random(1)


def check_largest_requests(key, classes):
    model, samples = Model(key, classes), noisy_samples(rng, MAX_SCORES // classes, classes)
    vectors = [sample["scores"] for sample in samples]
    model.post("/batches", {"samples": samples + samples[:1]}, 413)
    model.post("/batches", {"samples": samples}, 201)
    model.await_fit()

    model.post("/calibrate", {"vectors": vectors + vectors[:1]}, 413)
    results = model.post("/calibrate", {"vectors": vectors})["results"]
    assert len(results) == len(vectors)
    assert all(sum(result["probabilities"]) == 1_000_000 for result in results)
    check_table_totals(model, len(samples), classes)

    # The first fit answers from the disk once the largest batch has been withdrawn.
    model.post("/batches", {"samples": samples[:1]}, 201)
    model.delete(f"/batches/{model.get('/batches')['batches'][0]['batch']}")
    model.await_fit()
    check_table_totals(model, 1, classes)
    assert model.post("/calibrate", {"vectors": vectors, "fit": 1})["results"] == results
    model.put("/pin", {"fit": 1})
    check_table_totals(model, len(samples), classes)


def check_largest_with_floor(key, classes):
    model, samples = Model(key, classes), noisy_samples(rng, MAX_SCORES // classes, classes)
    model.post("/batches", {"samples": samples}, 201)
    highest = 1_000_000 // classes
    model.put("/floor", {"floor": highest + 1}, 400)
    for floor in (highest // 3, highest):
        model.put("/floor", {"floor": floor})
        model.await_fit()
        answer = model.post("/calibrate", {"vectors": [sample["scores"] for sample in samples]})
        shares = [result["probabilities"] for result in answer["results"]]
        assert len(shares) == len(samples)
        assert all(min(vector) >= floor and sum(vector) == 1_000_000 for vector in shares)
        check_table_totals(model, len(samples), classes)


def check_table_totals(model, sample_count, classes):
    rows = [line.split(",") for line in model.get("/reliability.csv").splitlines()[1:]]
    assert sum(int(row[3]) for row in rows) == sample_count * classes
    assert sum(int(row[4]) for row in rows) == sample_count


def check_small_batch_goes_first(big_key, small_key):
    # The big team has more models to refit than there are workers, and the first is full.
    batch = json.dumps({"samples": noisy_samples(rng, 125_000, 2), "refit": False}).encode()
    backlog = [Model(big_key, 2) for _ in range(6)]
    for model, batch_count in zip(backlog, [40, 8, 8, 8, 8, 8]):
        for _ in range(batch_count):
            model.post("/batches", batch, 201)
    backlog[0].post("/batches", {"samples": noisy_samples(rng, 1, 2)}, 409)

    small = Model(small_key, 3)
    for model in backlog:
        model.post("/refit", status=202)
    small.post("/batches", {"samples": noisy_samples(rng, 50, 3)}, 201)
    small.await_fit()
    assert all(model.get()["status"] == "fitting" for model in backlog[1:]), "the small batch waited"

    for model in backlog:
        model.await_fit()
    check_table_totals(backlog[0], 5_000_000, 2)

    backlog[0].put("/floor", {"floor": 100_000})
    backlog[0].await_fit()
    check_table_totals(backlog[0], 5_000_000, 2)
    assert ",0,99999," not in backlog[0].get("/reliability.csv")


def withdraw_during_first_fit(key):
    """Returns a full model that's fitting, and the batches that it has left."""
    bodies = [
        json.dumps({"samples": noisy_samples(rng, 125_000, 2), "refit": False}).encode()
        for _ in range(3)
    ]
    model, remaining = Model(key, 2), [bodies[1]] * 39 + [bodies[2]]
    receipts = [model.post("/batches", body, 201) for body in [bodies[0]] + remaining[:-1]]
    model.post("/refit", status=202)
    time.sleep(0.1)
    model.delete(f"/batches/{receipts[0]['batch']}")
    assert model.get()["latest_fit"] is None, "the first fit was over too soon"
    receipts.append(model.post("/batches", remaining[-1], 201))
    model.post("/refit", status=202)
    listed = [{"batch": receipt["batch"], "samples": 125_000} for receipt in receipts[1:]]
    assert model.get("/batches")["batches"] == listed
    return model, remaining


def check_same_as_never_uploaded(model, remaining):
    twin = Model(model.key, 2)
    for body in remaining:
        twin.post("/batches", body, 201)
    twin.post("/refit", status=202)
    model.await_fit()
    twin.await_fit()

    query = {"vectors": [sample["scores"] for sample in noisy_samples(rng, 10_000, 2)]}
    assert model.post("/calibrate", query)["results"] == twin.post("/calibrate", query)["results"]
    assert model.get("/reliability.csv") == twin.get("/reliability.csv")


with Server():  # It's killed during the refit.
    withdrawn = withdraw_during_first_fit(new_pipeline("cy"))

with Server() as server:
    check_same_as_never_uploaded(*withdrawn)
    ann, bo = new_pipeline("ann"), new_pipeline("bo")
    check_largest_requests(ann, 2)
    check_largest_requests(ann, 1_000)
    check_small_batch_goes_first(ann, bo)
    check_largest_with_floor(ann, 2)
    check_largest_with_floor(ann, 1_000)
    server.stop_cleanly()
