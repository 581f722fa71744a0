#!/usr/bin/env python3
"""Checks of a log with a million records are quick, and a flood of them doesn't fail an upload."""
import hashlib
import json
import os
import sys
import time
from collections import Counter
from concurrent.futures import ThreadPoolExecutor
from functools import cache

sys.dont_write_bytecode = True
from client import BASE_POINT, check_head, field, new_log, numbered, running_server, upload
from plain_tree import root_of, split

SEGMENT = 100_000
RECORDS = numbered(5)
RECORDS += [(b"r%d" % n).ljust(159) for n in range(5, 5 + 10 * SEGMENT)]


def hash_of(start, end):
    if end - start == 1:
        return hashlib.sha256(b"\0" + RECORDS[start]).digest()
    middle = start + split(end - start)
    part = cached_hash_of if end - start > 64 else hash_of
    return hashlib.sha256(b"\1" + part(start, middle) + part(middle, end)).digest()


cached_hash_of = cache(hash_of)


def proof_from(shared, start, end):
    if shared == end:
        return [hash_of(start, end)] if start else []
    middle = start + split(end - start)
    if shared <= middle:
        return proof_from(shared, start, middle) + [hash_of(middle, end)]
    return proof_from(shared, middle, end) + [hash_of(start, middle)]


def grow(key, pinned, size):
    proof = proof_from(pinned, 0, size) if pinned else []
    segment = b"".join(record + b"\n" for record in RECORDS[pinned:size])
    assert upload("ann", key, size, hash_of(0, size), proof, segment)[0] == 201


def check(size, root=None):
    status, reply = check_head("ann", size, root or hash_of(0, size))
    return json.loads(reply)["standing"] if status == 200 else status


def check_flood(other_key):
    record = b"x" * ((16 << 20) - 1)
    with ThreadPoolExecutor(200) as pool:
        checks = [pool.submit(check, 4999 * n + 17) for n in range(200)]
        status, _ = upload("bo", other_key, 1, root_of([record]), [], record + b"\n")
    findings = Counter(sent.result() for sent in checks)
    assert status == 201, (status, findings)
    assert findings["consistent"] > 0 and set(findings) <= {"consistent", 429, 503}, findings


def damage(folder):
    for entry in os.scandir(folder):
        if entry.is_file() and entry.stat().st_size >= 160 * SEGMENT:
            with open(entry.path, "r+b") as segment:
                segment.seek(1000)
                segment.write(b"!")


def check_damage():
    """A segment that has changed on the disk mustn't get an honest head called a fork."""
    damage("data/copies")
    assert check(550_001) == "consistent"
    damage("data/blobs")
    assert check(550_001) == 503
    assert field("forks", "GET", "/logs/ann") == 1


with running_server("512M"):
    key = new_log("ann", BASE_POINT)
    grow(key, 0, 5)
    for pinned in range(5, len(RECORDS), SEGMENT):
        grow(key, pinned, pinned + SEGMENT)

    began = time.monotonic()
    assert check(550_001) == "consistent"
    assert time.monotonic() - began < 2
    assert check(550_001, hash_of(0, 550_000)) == "forked"

    check_flood(new_log("bo", BASE_POINT))
    check_damage()
