#!/usr/bin/env python3
"""The example publisher's work grows in step with the log. It's counted in hashes, not seconds."""
import contextlib
import hashlib
import io
import json
import os
import random
import sys
import types
from unittest import mock

sys.dont_write_bytecode = True
sys.path.append(os.path.join(os.path.dirname(__file__), "..", "examples"))
import publish
from client import field, new_log, new_openssl_key, running_server
from plain_tree import proof_from, root_of


def run_publisher(log_url, records):
    """Returns the replies that it printed, and how many hashes it took."""
    hashes = 0

    def sha256(data):
        nonlocal hashes
        hashes += 1
        return hashlib.sha256(data)

    publish.hashlib = types.SimpleNamespace(sha256=sha256)
    with open("audit.log", "wb") as file:
        file.writelines(record + b"\n" for record in records)
    with contextlib.redirect_stdout(io.StringIO()) as printed:
        publish.main(log_url, "key.pem", "audit.log")
    return [json.loads(line) for line in printed.getvalue().splitlines()], hashes


def check_drawn_logs(draw):
    """Whatever is pinned and however the rest is cut, the uploads are the RFC's, and cheap."""
    for case in range(12):
        os.environ["LOG_API_KEY"] = new_log(f"drawn-{case}", public_key)
        log_url = f"{os.environ['URL']}/logs/drawn-{case}"
        records = [b"x" * draw.randrange(20) for _ in range(draw.randint(2000, 6000))]
        pinned = draw.choice([0, 1, 1024, draw.randrange(len(records)), len(records)])
        if pinned:
            run_publisher(log_url, records[:pinned])

        max_records, max_bytes = draw.choice([256, 300, 777]), draw.randint(2000, 9000)
        with mock.patch.multiple(publish, MAX_RECORDS=max_records, MAX_BYTES=max_bytes):
            replies, hashes = run_publisher(log_url, records)
        for reply in replies:
            tree = records[: reply["size"]]
            assert reply["accepted"] and reply["root"] == root_of(tree).hex()
            assert reply["proof"] == [node.hex() for node in proof_from(pinned, tree)]
            assert reply["segment"]["records"] == len(tree) - pinned
            pinned = len(tree)
        assert pinned == len(records)

        # A tree has under two nodes for each record, and an upload may hash its edges again.
        assert hashes <= 2 * len(records) + 300 * len(replies), (case, len(records), hashes)


def publish_seq(name, count, root):
    os.environ["LOG_API_KEY"] = new_log(name, public_key)
    records = (b"%d" % n for n in range(1, count + 1))
    replies, hashes = run_publisher(f"{os.environ['URL']}/logs/{name}", records)
    assert [reply["size"] for reply in replies] == list(range(100_000, count + 1, 100_000))
    assert all(reply["accepted"] for reply in replies)
    assert field("root", "GET", f"/logs/{name}/head") == root
    return hashes


public_key = new_openssl_key("key.pem")
with running_server("512M"):
    check_drawn_logs(random.Random(1))
    one = publish_seq(
        "one", 1_000_000, "95d054f91407de8e8a2f801cbcb53b38f44f60b6085284d960eec835ba486458"
    )
    two = publish_seq(
        "two", 2_000_000, "058544e8f5174ac194f36528bd66b7ac0c8af0723681c264b0d19f3ed20f92cb"
    )
    assert two < 2.1 * one, (one, two)
