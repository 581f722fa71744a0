#!/usr/bin/env python3
"""A server whose history fills its memory still starts, shows it, and renews no allowance.

Run it in an empty folder, with the built program's path in PROGRAM and a free port in PORT.
"""
import hashlib
import json
import os
import sys
from concurrent.futures import ThreadPoolExecutor

sys.dont_write_bytecode = True
sys.path.append(os.path.join(os.path.dirname(__file__), "..", "test"))
from client import call, field, new_log, running_server

RECORDS = 40_000  # Each has the longest proof, so they take about 110 MB.
BASE_POINT = bytes.fromhex("58" + "66" * 31)
GROUP_ORDER = 2**252 + 27742317777372353535851937790883648493


def sign(message):
    """Signs as src/signer.tests does, with 1 for both the secret scalar and the nonce."""
    k = int.from_bytes(hashlib.sha512(BASE_POINT * 2 + message.encode()).digest(), "little")
    return BASE_POINT + ((k + 1) % GROUP_ORDER).to_bytes(32, "little")


def upload(key, size):
    """Sends a signed head with no leaves, which is old news if that size was sent before."""
    root = "ab" * 32
    signature = sign(f"log-root/v1\nann\n{size}\n{root}\n").hex()
    fields = {"size": size, "root": root, "signature": signature, "proof": ",".join([root] * 64)}
    part = "--end\r\nContent-Disposition: form-data; name="
    form = "".join(f'{part}"{name}"\r\n\r\n{value}\r\n' for name, value in fields.items())
    form += f'{part}"segment"; filename="segment.log"\r\n\r\n\r\n--end--\r\n'
    return call("POST", "/logs/ann/uploads", form, key, "multipart/form-data; boundary=end")


with running_server("512M"), ThreadPoolExecutor(8) as pool:
    key = new_log("ann", BASE_POINT)
    sizes = list(range(1, RECORDS - 99)) + [1] * 100
    assert set(pool.map(lambda size: upload(key, size)[0], sizes)) == {422}

# Each start has a little less memory, until the store has no room even for the counts of old news.
for megabytes in range(180, 60, -3):
    with running_server(f"{megabytes}M"):
        status, reply = upload(key, 1)
        assert field("uploads", "GET", "/logs/ann") == RECORDS
        if status == 507:
            break
        assert status == 422 and json.loads(reply)["upload"] is None, (megabytes, reply)
else:
    sys.exit("memory was never full")
