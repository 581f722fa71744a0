#!/usr/bin/env python3
"""One account fills its default quota with the largest records, at real memory limits.

Run it in an empty folder, with the built program's path in PROGRAM and a free port in PORT.
"""
import os
import shutil
import sys
import time

sys.dont_write_bytecode = True
sys.path.append(os.path.join(os.path.dirname(__file__), "..", "test"))
from client import BASE_POINT, field, flood, new_log, running_server, send_tree

# 3125 MiB is the least memory that gets the largest default.
for memory, quota, raised in [("512M", 32_768, "40000"), ("3125M", 200_000, "210000")]:
    with running_server(memory):
        eve, ann = new_log("eve", BASE_POINT), new_log("ann", BASE_POINT)
        assert send_tree("eve", eve, 3, pinned=0) == (201, None)
        assert not flood("eve", eve, quota - 1)
        assert field("uploads", "GET", "/logs/eve") == quota

        assert send_tree("eve", eve, 4, pinned=3) == (507, "too_many_files")
        assert send_tree("eve", eve, 3, pinned=0, first=b"x") == (409, "rewind")
        assert field("uploads", "GET", "/logs/eve") == quota + 1
        assert send_tree("ann", ann, 3, pinned=0) == (201, None)

    with running_server(memory, MAX_UPLOADS_PER_OWNER=raised):
        assert send_tree("eve", eve, 4, pinned=3) == (201, None)
        began = time.monotonic()
        assert send_tree("eve", eve, 6, pinned=4) == (201, None)
        print(f"{memory}: settled in {time.monotonic() - began:.1f} s")
        assert field("forks", "GET", "/logs/eve") == quota

    # The account is now past the default.
    with running_server(memory):
        assert field("uploads", "GET", "/logs/eve") == quota + 3
        assert send_tree("eve", eve, 7, pinned=6) == (507, "too_many_files")
        assert send_tree("ann", ann, 4, pinned=3) == (201, None)
    shutil.rmtree("data")
