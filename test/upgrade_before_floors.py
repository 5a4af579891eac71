#!/usr/bin/env python3
"""Starts the server on data that was saved before models had floors.

Ann has two models that were fitted to the same batch of 4 samples. The second has that fit pinned,
and a later one of 6."""
import os
import sys

sys.path.insert(0, os.path.join(os.path.dirname(os.path.abspath(__file__)), "support"))
from old_data import anns_models, answer, unpack
from service import Server

LOPSIDED = [0.9, 0.1]

unpack("before_floors")

with Server():  # It's killed as soon as the floors are set.
    shown, (plain, pinned) = anns_models()
    assert [(it["floor"], it["status"]) for it in shown] == [(0, "ready"), (0, "ready")]
    first_table = plain.get("/reliability.csv")
    for model in (plain, pinned):
        assert answer(model, LOPSIDED) == (1, 0, [1_000_000, 0])
        assert model.put("/floor", {"floor": 1_000})["floor"] == 1_000

with Server() as server:
    plain.await_fit()
    pinned.await_fit()
    assert answer(plain, LOPSIDED) == (2, 1_000, [999_000, 1_000])
    assert answer(pinned, LOPSIDED) == (1, 0, [1_000_000, 0])
    assert answer(pinned, LOPSIDED, fit=2) == (2, 0, [1_000_000, 0])
    assert answer(pinned, LOPSIDED, fit=3) == (3, 1_000, [999_000, 1_000])

    plain.put("/floor", {"floor": 0})
    plain.await_fit()
    assert plain.get("/reliability.csv") == first_table
    server.stop_cleanly()
