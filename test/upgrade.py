#!/usr/bin/env python3
"""Starts the server on data that was saved before fits had numbers.

The archive is that build's data folder, without its reserved space. Ann has a model that was fitted
to batches of 4 and 2 samples, and one whose batch of 4 was never fitted."""
import os
import sys
import tarfile

SUPPORT = os.path.join(os.path.dirname(os.path.abspath(__file__)), "support")
sys.path.insert(0, SUPPORT)
from service import Model, Server, call


def answer(model, **naming):
    reply = model.post("/calibrate", {"vectors": [[0.6, 0.4]], **naming})
    return reply["fit"], reply["results"][0]["probabilities"]


with tarfile.open(os.path.join(SUPPORT, "first_layout.tar.gz")) as archive:
    archive.extractall()

with Server():
    token = call("POST", "/login", {"name": "ann", "password": "a long password"})["token"]
    shown = call("GET", "/models", token=token)["models"]
    assert [(it["fit"], it["latest_fit"], it["pinned"], it["status"]) for it in shown] == [
        (1, 1, False, "ready"),
        (None, None, False, "unfitted"),
    ]
    fitted, unfitted = (Model(token, 2, it["id"]) for it in shown)
    assert fitted.get("/fits")["fits"] == [{"fit": 1, "samples": 6, "floor": 0}]
    assert answer(fitted) == (1, [400_000, 600_000])

    batches = fitted.get("/batches")["batches"]
    assert [batch["samples"] for batch in batches] == [4, 2]
    fitted.delete(f"/batches/{batches[1]['batch']}")
    unfitted.post("/refit", status=202)

with Server() as server:
    fitted.await_fit()
    unfitted.await_fit()
    assert answer(fitted) == (2, [500_000, 500_000])
    assert answer(fitted, fit=1) == (1, [400_000, 600_000])
    assert answer(unfitted) == (1, [500_000, 500_000])
    server.stop_cleanly()
