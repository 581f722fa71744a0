#!/usr/bin/env python3
"""The first start on data from before forks works, though the disk has no room for its write."""
import os
import shutil
import subprocess
import sys

sys.dont_write_bytecode = True
from client import field, running_server

# strace fails the journal's second write, which is the record of the new layout, and every attempt
# to set room aside. With -D, the server is still this script's own child.
FULL_DISK = ["strace", "-D", "-o", "calls.txt", "-e", "trace=pwrite64,fallocate"]
FULL_DISK += ["-e", "inject=pwrite64:error=ENOSPC:when=2", "-e", "inject=fallocate:error=ENOSPC"]

if not shutil.which("strace") or subprocess.call(["strace", "-o", "calls.txt", "true"]) != 0:
    with open(os.environ["SKIP_FILE"], "w") as reason:
        reason.write("strace can't run here")
    sys.exit()

shutil.copytree(os.path.join(os.path.dirname(__file__), "data_before_forks"), "data")
with open("data/state.room", "wb") as reserve:
    reserve.write(bytes(1 << 20))

with running_server("512M", FULL_DISK):
    assert [fork["size"] for fork in field("forks", "GET", "/logs/broken/forks")] == [8, 10]
with open("server.log") as log:
    assert "has to save a record of its types" in log.read(), "the write never failed"
