#!/usr/bin/env python3
"""Sends 150,000 uploads with an Idempotency-Key each, and repeats the first after a kill."""
import os
import sys

sys.path.insert(0, os.path.join(os.path.dirname(os.path.abspath(__file__)), "support"))
from service import Model, Server, call, new_pipeline, send_keyed

BATCH = b'{"samples": [{"scores": [0.9, 0.1], "label": 0}], "refit": false}'


def upload(number):
    return "POST", models[number % len(models)].path + "/batches", BATCH


with Server():
    key = new_pipeline("ann")
    models = [Model(key, 2) for _ in range(100)]
    first_receipt = send_keyed(key, range(150_000), upload, 201)

with Server() as server:
    assert send_keyed(key, [0], upload, 201) == first_receipt
    assert [it["samples"] for it in call("GET", "/models", token=key)["models"]] == [1_500] * 100
    server.stop_cleanly()
