#!/usr/bin/env python3
"""When a new key and a first upload reach the real server at once, only one gets through."""
import json
import sys
import time
from concurrent.futures import ThreadPoolExecutor

sys.dont_write_bytecode = True
from client import BASE_POINT, PASSWORD, call, new_log, outcome, running_server, send_tree, sign_up

KEY_A = BASE_POINT.hex()
KEY_B = "c9a3f86aae465f0e56513864510f3997561fa2c9e85ea21dc2292309f3cd6022"
LOGS = 10


def set_key(name, key):
    return call("PUT", f"/logs/{name}/public_key", {"public_key": key, "password": PASSWORD}, token)


def race(name, share):
    """Sends the upload once that share of the time that it takes to set a key has passed."""
    key = new_log(name, BASE_POINT, token)
    began = time.monotonic()
    assert set_key(name, KEY_A)[0] == 200
    delay = share * (time.monotonic() - began)

    with ThreadPoolExecutor(1) as pool:
        request = pool.submit(set_key, name, KEY_B)
        time.sleep(delay)
        uploaded = send_tree(name, key, 3, pinned=0)

    log = json.loads(call("GET", f"/logs/{name}")[1])
    ending = (uploaded, outcome(request.result()), log["public_key"], log["head"] is not None)
    assert ending in [
        ((201, None), (409, "key_in_use"), KEY_A, True),
        ((422, "bad_signature"), (200, None), KEY_B, False),
    ], ending


with running_server("512M"):
    token = sign_up("ann")
    for n in range(LOGS):
        race(f"audit-{n}", 1.25 * n / (LOGS - 1))
