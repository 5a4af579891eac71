#!/usr/bin/env python3
"""Starts the server on data that was saved before replies showed a fit's floor.

Ann uploaded 4 samples, pinned fit 1, uploaded 2 more, and set the floor to 1000. The answers here
are the ones that build gave."""
import os
import sys

sys.path.insert(0, os.path.join(os.path.dirname(os.path.abspath(__file__)), "support"))
from old_data import anns_models, answer, unpack
from service import Server, send

LOPSIDED = [0.9, 0.1]


def table(model, query=""):
    reply = send("GET", f"{model.path}/reliability.csv{query}", token=model.key)
    return reply.headers["x-floor"], reply.read().decode().splitlines()[1:]


unpack("pinned_before_floor")

with Server() as server:
    [shown], [model] = anns_models()
    assert (shown["status"], shown["floor"], shown["fit_floor"]) == ("ready", 1_000, 0)

    assert answer(model, LOPSIDED) == (1, 0, [1_000_000, 0])
    assert answer(model, LOPSIDED, fit=3) == (3, 1_000, [400_200, 599_800])
    assert model.get("/fits")["fits"] == [
        {"fit": 1, "samples": 4, "floor": 0},
        {"fit": 2, "samples": 6, "floor": 0},
        {"fit": 3, "samples": 6, "floor": 1_000},
    ]
    assert table(model) == ("0", [
        "0,0,99999,1,0,0,0",
        "0,500000,599999,2,1,500000,500000",
        "0,900000,1000000,1,1,1000000,1000000",
        "1,0,99999,1,0,0,0",
        "1,500000,599999,2,1,500000,500000",
        "1,900000,1000000,1,1,1000000,1000000",
    ])
    assert table(model, "?fit=3") == ("1000", [
        "0,0,99999,1,0,1000,0",
        "0,400000,499999,5,2,400200,400000",
        "1,500000,599999,5,3,599800,600000",
        "1,900000,1000000,1,1,999000,1000000",
    ])
    assert model.delete("/pin", 200)["fit_floor"] == 1_000
    server.stop_cleanly()
