#!/usr/bin/env python3
"""Uploads the lines of a log file that the service hasn't pinned yet. It signs with openssl.

Usage: LOG_API_KEY=key_... publish.py http://127.0.0.1:8080/logs/NAME PRIVATE_KEY.pem FILE
"""
import fcntl
import hashlib
import json
import os
import secrets
import subprocess
import sys
import tempfile
import urllib.error
import urllib.request

MAX_RECORDS = 100_000
MAX_BYTES = 16 << 20
TIMEOUT = 15 * 60  # In seconds. The service gives up on an upload before this.


def split(size):
    return 1 << ((size - 1).bit_length() - 1)


class Tree:
    """RFC 6962's tree. It keeps the roots of its larger subtrees, which later uploads share."""

    def __init__(self, records):
        self.records = records
        self.roots = {}

    def root(self, start, end):
        if end - start <= 1:
            return hashlib.sha256(b"\0" + self.records[start] if start < end else b"").digest()
        if (start, end) in self.roots:
            return self.roots[start, end]
        middle = start + split(end - start)
        root = hashlib.sha256(b"\1" + self.root(start, middle) + self.root(middle, end)).digest()
        if end - start >= 32:  # Smaller ones are quick to hash again, and too many to keep.
            self.roots[start, end] = root
        return root

    def proof(self, pinned, start, end):
        """The consistency proof from the first `pinned` records, within one subtree."""
        if not start < pinned < end:
            return [self.root(start, end)] if start else []
        middle = start + split(end - start)
        if pinned <= middle:
            return self.proof(pinned, start, middle) + [self.root(middle, end)]
        return self.proof(pinned, middle, end) + [self.root(start, middle)]


def sign(key_file, message):
    with tempfile.NamedTemporaryFile() as file:
        file.write(message.encode())
        file.flush()
        command = ["openssl", "pkeyutl", "-sign", "-rawin", "-inkey", key_file, "-in", file.name]
        return subprocess.check_output(command)


def form_for(name, key_file, tree, pinned, size):
    """Returns the body of an upload of the tree's first `size` records, and its content type."""
    root = tree.root(0, size).hex()
    fields = {
        "size": size,
        "root": root,
        "signature": sign(key_file, f"log-root/v1\n{name}\n{size}\n{root}\n").hex(),
        "proof": ",".join(node.hex() for node in tree.proof(pinned, 0, size)),
    }
    boundary = secrets.token_hex(16)
    part = f"--{boundary}\r\nContent-Disposition: form-data; name="
    body = "".join(f'{part}"{field}"\r\n\r\n{value}\r\n' for field, value in fields.items())
    body += f'{part}"segment"; filename="segment.log"\r\n\r\n'
    segment = b"".join(record + b"\n" for record in tree.records[pinned:size])
    form = body.encode() + segment + f"\r\n--{boundary}--\r\n".encode()
    return form, f"multipart/form-data; boundary={boundary}"


def upload(log_url, key_file, tree, pinned, size):
    form, content_type = form_for(log_url.rsplit("/", 1)[1], key_file, tree, pinned, size)
    headers = {"Authorization": f"Bearer {os.environ['LOG_API_KEY']}", "Content-Type": content_type}
    request = urllib.request.Request(f"{log_url}/uploads", form, headers)
    return urllib.request.urlopen(request, timeout=TIMEOUT).read().decode()


def segment_end(records, start):
    """Where the longest segment that the service takes would end."""
    room = MAX_BYTES
    for at in range(start, len(records)):
        room -= len(records[at]) + 1
        if at > start and (room < 0 or at - start == MAX_RECORDS):
            return at
    return len(records)


def publish(log_url, key_file, log_file):
    with open(log_file, "rb") as file:
        records = file.read().split(b"\n")[:-1]  # A line with no line feed may be half written.
    head = json.load(urllib.request.urlopen(log_url, timeout=TIMEOUT))["head"]
    pinned = head["size"] if head else 0
    tree = Tree(records)
    while True:
        end = segment_end(records, pinned)
        print(upload(log_url, key_file, tree, pinned, end))
        if end == len(records):
            return
        pinned = end


def main(log_url, key_file, log_file):
    # Runs take turns, since an upload that's overtaken by a later one is recorded as a rewind.
    with open(key_file) as lock:
        fcntl.flock(lock, fcntl.LOCK_EX)
        publish(log_url, key_file, log_file)


if __name__ == "__main__":
    if len(sys.argv) != 4 or "LOG_API_KEY" not in os.environ:
        sys.exit(__doc__)
    try:
        main(*sys.argv[1:])
    except urllib.error.HTTPError as refusal:
        sys.exit(f"{refusal.code} {refusal.read().decode()}")
