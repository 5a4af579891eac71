#!/usr/bin/env python3
"""Starts the server on data that was saved before fits had numbers.

Ann has a model that was fitted to batches of 4 and 2 samples, and one whose batch of 4 was never
fitted."""
import os
import sys

sys.path.insert(0, os.path.join(os.path.dirname(os.path.abspath(__file__)), "support"))
from old_data import anns_models, answer, unpack
from service import Server

EVEN = [0.6, 0.4]

unpack("first_layout")

with Server():
    shown, (fitted, unfitted) = anns_models()
    assert [(it["fit"], it["latest_fit"], it["pinned"], it["status"]) for it in shown] == [
        (1, 1, False, "ready"),
        (None, None, False, "unfitted"),
    ]
    assert fitted.get("/fits")["fits"] == [{"fit": 1, "samples": 6, "floor": 0}]
    assert answer(fitted, EVEN) == (1, 0, [400_000, 600_000])

    batches = fitted.get("/batches")["batches"]
    assert [batch["samples"] for batch in batches] == [4, 2]
    fitted.delete(f"/batches/{batches[1]['batch']}")
    unfitted.post("/refit", status=202)

with Server() as server:
    fitted.await_fit()
    unfitted.await_fit()
    assert answer(fitted, EVEN) == (2, 0, [500_000, 500_000])
    assert answer(fitted, EVEN, fit=1) == (1, 0, [400_000, 600_000])
    assert answer(unfitted, EVEN) == (1, 0, [500_000, 500_000])
    server.stop_cleanly()
