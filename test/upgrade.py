#!/usr/bin/env python3
"""Data from the last build that kept no copies of segments gives the right answers in this one.

In test/data_before_copies, T is the records r0, r1 and so on, and F has x in place of r0. Ann owns:
- audit, which was pinned at T(5) and then T(10).
- missed, which was pinned at T(4), and then sent all of F(9).
- open, which has public segments, and the seven uploads of `post_old_news` in src/history.tests.
"""
import os
import shutil
import sys

sys.dont_write_bytecode = True
from client import call, check_tree, field, running_server, send_tree

AUDIT_KEY = "key_3c0eb2133995597c03f812e25d93d636"


def check_old_news(ann):
    def statuses(token):
        return [call("GET", f"/logs/open/uploads/{n}/segment", None, token)[0] for n in range(1, 8)]

    assert statuses(None) == [200, 200, 403, 403, 403, 200, 200], statuses(None)
    assert statuses(ann) == [200] * 7


def check_not_judged_again():
    assert field("standing", "GET", "/logs/missed/uploads/2") == "pending"
    assert field("forks", "GET", "/logs/missed") == 0


def check_heads():
    for number, size in enumerate([3, 7, 12], 1):
        assert check_tree("audit", size) == {"standing": "consistent", "fork": None}
        assert check_tree("audit", size, first=b"x") == {"standing": "forked", "fork": number}


shutil.copytree(os.path.join(os.path.dirname(__file__), "data_before_copies"), "data")
for start in range(2):
    with running_server("512M"):
        ann = field("token", "POST", "/login", {"name": "ann", "password": "ann password"})
        check_old_news(ann)
        check_not_judged_again()
        if start == 0:
            assert send_tree("audit", AUDIT_KEY, 15, pinned=10) == (201, None)
        check_heads()
        assert {"audit-5", "audit-10", "audit-15"} <= set(os.listdir("data/copies"))
