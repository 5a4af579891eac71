#!/usr/bin/env python3
"""Has a team use all of a day's idempotency keys, while another team uploads. It needs 1 GB of disk.

Run it in an empty folder, with the built program's path in PROGRAM, and with PORT and URL set."""
import os
import sys
import time
from concurrent.futures import ThreadPoolExecutor

sys.path.insert(0, os.path.join(os.path.dirname(os.path.abspath(__file__)), "../test/support"))
from service import Model, Server, new_pipeline, send_keyed

MAX_KEYS = 1_000_000


def memory_of(server):
    """In MB."""
    with open(f"/proc/{server.process.pid}/status") as status:
        return next(int(line.split()[1]) // 1024 for line in status if line.startswith("VmRSS"))


# So many uploads would pass the quota, and these writes store nothing but their keys.
def set_floor(number):
    return "PUT", model.path + "/floor", b'{"floor": %d}' % (number % 1_000)


with Server() as server, ThreadPoolExecutor(1) as pool:
    model, other = Model(new_pipeline("ann"), 2), Model(new_pipeline("bo"), 2)
    empty_memory = memory_of(server)
    sending = pool.submit(send_keyed, model.key, range(MAX_KEYS), set_floor, 200)
    while not sending.done():
        began = time.monotonic()
        other.post("/batches", {"samples": [{"scores": [1, 2], "label": 0}]}, 201)
        other.await_fit()
        assert time.monotonic() - began < 1, "the other team was held up"
        time.sleep(0.5)
    first_reply = sending.result()

with Server() as server:
    assert send_keyed(model.key, [0], set_floor, 200) == first_reply
    assert send_keyed(model.key, [MAX_KEYS], set_floor, 429)["error"] == "too_many"

    # Keys that were held in memory would take over 300 MB. A start takes 10 to 20 MB more after any
    # burst of writes, and the index of these takes about 15.
    assert memory_of(server) - empty_memory < 50
    server.stop_cleanly()
