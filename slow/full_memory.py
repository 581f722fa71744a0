#!/usr/bin/env python3
"""A server whose history fills its memory still starts, shows it, and renews no allowance.

Run it in an empty folder, with the built program's path in PROGRAM and a free port in PORT.
"""
import json
import os
import sys
from concurrent.futures import ThreadPoolExecutor

sys.dont_write_bytecode = True
sys.path.append(os.path.join(os.path.dirname(__file__), "..", "test"))
from client import BASE_POINT, field, new_log, running_server, upload

RECORDS = 40_000  # Each has the longest proof, so they take about 110 MB.


def send(key, size):
    """Sends a signed head with no leaves, which is old news if that size was sent before."""
    root = b"\xab" * 32
    return upload("ann", key, size, root, proof=[root] * 64)


with running_server("512M", MAX_UPLOADS_PER_OWNER=str(RECORDS)), ThreadPoolExecutor(8) as pool:
    key = new_log("ann", BASE_POINT)
    sizes = list(range(1, RECORDS - 99)) + [1] * 100
    assert set(pool.map(lambda size: send(key, size)[0], sizes)) == {422}

# Each start has a little less memory, until the store has no room even for the counts of old news.
for megabytes in range(180, 60, -3):
    with running_server(f"{megabytes}M"):
        status, reply = send(key, 1)
        assert field("uploads", "GET", "/logs/ann") == RECORDS
        if status == 507:
            break
        assert status == 422 and json.loads(reply)["upload"] is None, (megabytes, reply)
else:
    sys.exit("memory was never full")
