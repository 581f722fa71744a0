#!/usr/bin/env python3
"""An account that sends the largest records until it's stopped doesn't stop anyone else.

This uses a small memory limit, to be quick. slow/one_account.py has the real ones.
"""
import sys

sys.dont_write_bytecode = True
from client import BASE_POINT, field, flood, new_log, running_server, send_tree

with running_server("96M"):
    eve, ann = new_log("eve", BASE_POINT), new_log("ann", BASE_POINT)
    assert send_tree("eve", eve, 3, pinned=0) == (201, None)
    stopped_by = flood("eve", eve, 1_000_000)

    assert send_tree("ann", ann, 3, pinned=0) == (201, None)
    assert send_tree("ann", ann, 3, pinned=0, first=b"x") == (409, "rewind")
    assert stopped_by == {(507, "too_many_files")}, stopped_by
    assert field("uploads", "GET", "/logs/eve") == 96 * 64 + 10  # with the rewinds past its quota
