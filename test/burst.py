#!/usr/bin/env python3
"""One publisher's burst of uploads mustn't fail another's, or leave a segment with no record."""
import os
import sys
from collections import Counter
from concurrent.futures import ThreadPoolExecutor, as_completed

sys.dont_write_bytecode = True
sys.path.append(os.path.join(os.path.dirname(__file__), "..", "examples"))
import publish
from client import call, field, new_log, new_openssl_key, running_server

BURST = 300


def new_publisher(name, record):
    """Returns a function that uploads 100,000 of this record to a new log, and gives the status."""
    key = new_log(name, new_openssl_key("key.pem"))
    tree = publish.Tree([record] * publish.MAX_RECORDS)
    form, content_type = publish.form_for(name, "key.pem", tree, 0, publish.MAX_RECORDS)
    return lambda: call("POST", f"/logs/{name}/uploads", form, key, content_type)[0]


def check_burst():
    # A blank line is one byte to send, and its leaf takes 32 to hold.
    flood, largest = new_publisher("eve", b""), new_publisher("ann", b"x" * 166)
    with ThreadPoolExecutor(BURST) as pool:
        sent = [pool.submit(flood) for _ in range(BURST)]
        finished = as_completed(sent)
        for _ in range(20):
            next(finished)
        honest = [largest() for _ in range(3)]
    statuses = Counter(upload.result() for upload in sent)

    records = sum(log["uploads"] for log in field("logs", "GET", "/logs"))
    segments = sum(entry.is_file() and entry.name[0] != "-" for entry in os.scandir("data/blobs"))
    found = f"ann got {honest}, eve {dict(statuses)}: {segments} segments and {records} records"
    assert honest == [201] * 3, found
    answered = BURST - statuses[503]  # A busy server may say so.
    assert statuses[201] == min(answered, 101), found  # The first, and 100 repeats of its head.
    assert statuses[200] == answered - statuses[201], found
    assert segments == records == statuses[201] + 3, found


with running_server("512M"):
    check_burst()
