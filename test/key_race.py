#!/usr/bin/env python3
"""When a new key and a first upload reach the real server at once, only one gets through."""
import hashlib
import json
import sys
import time
from concurrent.futures import ThreadPoolExecutor

sys.dont_write_bytecode = True
from client import BASE_POINT, PASSWORD, call, field, running_server, upload

KEY_A = BASE_POINT.hex()
KEY_B = "c9a3f86aae465f0e56513864510f3997561fa2c9e85ea21dc2292309f3cd6022"
LOGS = 10


def sha256(data):
    return hashlib.sha256(data).digest()


ROOT = sha256(b"\1" + sha256(b"\1" + sha256(b"\0r0") + sha256(b"\0r1")) + sha256(b"\0r2"))


def set_key(name, key):
    return call("PUT", f"/logs/{name}/public_key", {"public_key": key, "password": PASSWORD}, token)


def race(name, share):
    """Sends the upload once that share of the time that it takes to set a key has passed."""
    call("POST", "/logs", {"name": name, "public_key": KEY_A}, token)
    key = field("key", "POST", f"/logs/{name}/keys", {"label": "a", "password": PASSWORD}, token)
    began = time.monotonic()
    assert set_key(name, KEY_A)[0] == 200
    delay = share * (time.monotonic() - began)

    with ThreadPoolExecutor(1) as pool:
        request = pool.submit(set_key, name, KEY_B)
        time.sleep(delay)
        uploaded = upload(name, key, 3, ROOT, [], b"r0\nr1\nr2\n")

    answers = uploaded, request.result()
    replies = [(status, json.loads(body).get("error")) for status, body in answers]
    log = json.loads(call("GET", f"/logs/{name}")[1])
    ending = (*replies, log["public_key"], log["head"] is not None)
    assert ending in [
        ((201, None), (409, "key_in_use"), KEY_A, True),
        ((422, "bad_signature"), (200, None), KEY_B, False),
    ], ending


with running_server("512M"):
    token = field("token", "POST", "/join", {"name": "ann", "password": PASSWORD})
    for n in range(LOGS):
        race(f"audit-{n}", 1.25 * n / (LOGS - 1))
