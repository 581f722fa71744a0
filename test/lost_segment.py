#!/usr/bin/env python3
"""When a segment and its copy are both lost, only the requests that need them fail."""
import glob
import os
import sys

sys.dont_write_bytecode = True
from client import (
    BASE_POINT, check_head, check_tree, field, new_log, numbered, running_server, send_tree,
)
from plain_tree import root_of

with running_server("512M"):
    key = new_log("audit", BASE_POINT)
    assert send_tree("audit", key, 5, pinned=0) == (201, None)
    [original] = glob.glob("data/blobs/[!-]*")
    os.remove(original)
    os.remove("data/copies/audit-5")

    assert check_head("audit", 3, root_of(numbered(3)))[0] == 503
    assert send_tree("audit", key, 3, pinned=0)[0] == 503
    assert field("uploads", "GET", "/logs/audit") == 1
    assert check_tree("audit", 5)["standing"] == "consistent"

    assert send_tree("audit", key, 8, pinned=5) == (201, None)
    assert check_tree("audit", 6)["standing"] == "consistent"
