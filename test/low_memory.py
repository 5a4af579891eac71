#!/usr/bin/env python3
"""Fits a model of 5,000,000 samples with too little memory, and then with what README.md gives."""
import os
import random
import sys
import time

sys.path.insert(0, os.path.join(os.path.dirname(os.path.abspath(__file__)), "support"))
from service import Model, Server, distinct_batches, new_pipeline, noisy_samples

rng = random.Random(1)


def progress(model):
    shown = model.get()
    return shown["status"], shown["failing"]


with Server() as server:
    key = new_pipeline("ann")
    large, small = Model(key, 2), Model(key, 2)
    receipts = [large.post("/batches", body, 201) for body in distinct_batches(rng, 40, 2)]
    server.stop_cleanly()

with Server(memory="256M"):
    large.post("/refit", status=202)
    deadline = time.monotonic() + 60
    while progress(large) == ("fitting", False):
        assert time.monotonic() < deadline, "no try failed"
        time.sleep(0.01)

    small.post("/batches", {"samples": noisy_samples(rng, 4, 2)}, 201)
    small.await_fit()
    assert progress(large) == ("fitting", True)

with Server() as server:
    large.post("/refit", status=202)
    large.await_fit(has_failed=True)
    assert large.get()["fitted_samples"] == 5_000_000

    # A withdrawal, a clean stop and a kill each cut a fit short, and none is a failure.
    for receipt in receipts[:2]:
        large.delete(f"/batches/{receipt['batch']}")
        time.sleep(0.2)
        assert progress(large) == ("fitting", False)
    server.stop_cleanly()

with Server():
    assert not large.get()["failing"]
    large.delete(f"/batches/{receipts[2]['batch']}")
    time.sleep(0.2)
    assert progress(large) == ("fitting", False)

with Server() as server:
    large.await_fit()
    server.stop_cleanly()
