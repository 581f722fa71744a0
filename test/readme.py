#!/usr/bin/env python3
"""README.md's examples run in order, and get the answers that it gives."""
import json
import os
import re
import subprocess
import sys

sys.dont_write_bytecode = True
from client import running_server

PROJECT = os.path.abspath(os.path.join(os.path.dirname(__file__), ".."))


def example_commands():
    """All but the two that build and start the server, with this server's address."""
    with open(os.path.join(PROJECT, "README.md"), encoding="utf-8") as page:
        lines = [line[4:] for line in page if line.startswith("    ")]
    assert lines[:2] == ["stet build\n", "tmp/main\n"]
    return "".join(lines[2:]).replace("http://127.0.0.1:8080", os.environ["URL"])


def replies_in(printed):
    """Each is a JSON object, and examples/publish.py puts a refusal's status before it."""
    while printed := re.sub(r"^\s*(\d{3} )?", "", printed):
        reply, end = json.JSONDecoder().raw_decode(printed)
        printed = printed[end:]
        yield reply


os.mkdir("tmp")
os.symlink(os.path.join(PROJECT, "examples"), "examples")
with running_server("512M"):
    output = subprocess.check_output(
        ["sh", "-c", example_commands()], stderr=subprocess.STDOUT, text=True
    )

replies = replies_in(output)
assert next(replies)["name"] == "audit"
assert next(replies)["accepted"]

# The watcher and the publisher may print in either order.
published, news = sorted([next(replies), next(replies)], key=lambda reply: "heads" in reply)
assert published["accepted"] and [head["size"] for head in news["heads"]] == [3]

assert next(replies)["error"] == "rewind"
assert next(replies) == news["heads"][0]
assert [upload["number"] for upload in next(replies)["uploads"]] == [3]

assert next(replies)["name"] == "billing"
assert next(replies)["error"] == "bad_signature"
assert next(replies)["name"] == "billing"
assert next(replies)["accepted"]

for _ in ["list", "watch"]:
    assert [fork["upload"] for fork in next(replies)["forks"]] == [3]
assert list(replies) == [{"standing": "forked", "fork": 1}]
