#!/usr/bin/env python3
"""Starts the server on data that was saved before models had floors.

The archive is that build's data folder, without its reserved space. Ann has two models that were
fitted to the same batch of 4 samples. The second has that fit pinned, and a later one of 6."""
import os
import sys
import tarfile

SUPPORT = os.path.join(os.path.dirname(os.path.abspath(__file__)), "support")
sys.path.insert(0, SUPPORT)
from service import Model, Server, call


def answer(model, **naming):
    reply = model.post("/calibrate", {"vectors": [[0.9, 0.1]], **naming})
    return reply["fit"], reply["results"][0]["probabilities"]


with tarfile.open(os.path.join(SUPPORT, "before_floors.tar.gz")) as archive:
    archive.extractall()

with Server():  # It's killed as soon as the floors are set.
    token = call("POST", "/login", {"name": "ann", "password": "a long password"})["token"]
    shown = call("GET", "/models", token=token)["models"]
    assert [(it["floor"], it["status"]) for it in shown] == [(0, "ready"), (0, "ready")]
    plain, pinned = (Model(token, 2, it["id"]) for it in shown)
    first_table = plain.get("/reliability.csv")
    for model in (plain, pinned):
        assert answer(model) == (1, [1_000_000, 0])
        assert model.put("/floor", {"floor": 1_000})["floor"] == 1_000

with Server() as server:
    plain.await_fit()
    pinned.await_fit()
    assert answer(plain) == (2, [999_000, 1_000])
    assert answer(pinned) == (1, [1_000_000, 0])
    assert answer(pinned, fit=2) == (2, [1_000_000, 0])
    assert answer(pinned, fit=3) == (3, [999_000, 1_000])

    plain.put("/floor", {"floor": 0})
    plain.await_fit()
    assert plain.get("/reliability.csv") == first_table
    server.stop_cleanly()
