#!/usr/bin/env python3
"""Compares the built server, across a kill, with a plain version written from the spec."""
import bisect
import os
import random
import sys
from collections import Counter, defaultdict
from fractions import Fraction

sys.path.insert(0, os.path.join(os.path.dirname(os.path.abspath(__file__)), "support"))
from service import Model, Server, new_pipeline, noisy_samples

ONE = 1_000_000
CLASSES = 7


def nearest(fraction):
    return int(fraction + Fraction(1, 2))


def fit(samples, class_index):
    """Returns the sorted scores and their values. It pools nothing: the values are the slopes of the
    greatest convex curve under the running totals, found by trying every chord."""
    weights = Counter(s["scores"][class_index] for s in samples)
    positives = Counter(s["scores"][class_index] for s in samples if s["label"] == class_index)
    scores, values = sorted(weights), []
    while len(values) < len(scores):
        weight, hits, chords = 0, 0, []
        for length, score in enumerate(scores[len(values):], 1):
            weight, hits = weight + weights[score], hits + positives[score]
            chords.append((Fraction(hits, weight), length))
        slope, length = min(chords)
        values += [nearest(slope * ONE)] * length
    return scores, values


def calibrate(maps, floor, vector):
    raw = [values[max(bisect.bisect(scores, x) - 1, 0)] for (scores, values), x in zip(maps, vector)]
    parts = raw if any(raw) else [1] * len(raw)
    left = ONE - floor * len(raw)
    shares = [floor + part * left // sum(parts) for part in parts]
    for index in sorted(range(len(raw)), key=lambda i: (-raw[i], i))[: ONE - sum(shares)]:
        shares[index] += 1
    return {"probabilities": shares, "raw": raw}


def reliability_rows(maps, floor, samples):
    bins = defaultdict(list)
    for sample in samples:
        for index, share in enumerate(calibrate(maps, floor, sample["scores"])["probabilities"]):
            bins[index, min(share // 100_000, 9)].append((share, sample["label"] == index))
    for (index, tenth), members in sorted(bins.items()):
        count, hits = len(members), sum(hit for _, hit in members)
        through = ONE if tenth == 9 else tenth * 100_000 + 99_999
        predicted = nearest(Fraction(sum(share for share, _ in members), count))
        observed = nearest(Fraction(hits * ONE, count))
        yield f"{index},{tenth * 100_000},{through},{count},{hits},{predicted},{observed}"


# The batches' edges fall on both sides of where the server divides its reads and its tallies.
rng = random.Random(1)
batches = [noisy_samples(rng, size, CLASSES, digits=2) for size in (1, 9_999, 4_000, 700, 20_000, 3)]
samples = [sample for batch in batches for sample in batch]
vectors = [sample["scores"] for sample in noisy_samples(rng, 2_000, CLASSES, digits=3)]
vectors += [[score] * CLASSES for score in (-1e308, -0.0, 0.0, 1e308)]
maps = [fit(samples, index) for index in range(CLASSES)]

with Server():  # It's killed as soon as the last batch is accepted.
    model = Model(new_pipeline("ann"), CLASSES)
    for batch in batches:
        model.post("/batches", {"samples": batch}, 201)

with Server() as server:
    for floor in (0, 1_000, ONE // CLASSES):
        model.put("/floor", {"floor": floor})
        model.await_fit()
        answer = model.post("/calibrate", {"vectors": vectors})
        assert answer["fitted_samples"] == len(samples) and answer["floor"] == floor
        assert answer["results"] == [calibrate(maps, floor, vector) for vector in vectors]
        rows = model.get("/reliability.csv").splitlines()[1:]
        assert rows == list(reliability_rows(maps, floor, samples))
    server.stop_cleanly()
