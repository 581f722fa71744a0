#!/usr/bin/env python3
"""One publisher's burst of uploads mustn't fail another's, or leave a segment with no record."""
import http.client
import json
import os
import subprocess
import sys
import time
from collections import Counter
from concurrent.futures import ThreadPoolExecutor, as_completed

sys.dont_write_bytecode = True
sys.path.append(os.path.join(os.path.dirname(__file__), "..", "examples"))
import publish

PASSWORD = "a long password"
BURST = 300


def call(method, path, body=None, token=None, content_type="application/json"):
    headers = {"Content-Type": content_type} if body else {}
    if token:
        headers["Authorization"] = f"Bearer {token}"
    connection = http.client.HTTPConnection("127.0.0.1", int(os.environ["PORT"]), timeout=300)
    connection.request(method, path, json.dumps(body) if type(body) is dict else body, headers)
    reply = connection.getresponse()
    return reply.status, reply.read()


def field(name, *request):
    return json.loads(call(*request)[1])[name]


def wait_for_server():
    for _ in range(300):
        try:
            return call("GET", "/healthz")
        except ConnectionRefusedError:
            time.sleep(0.1)
    sys.exit("the server didn't start")


def new_publisher(name, record):
    """Returns a function that uploads 100,000 of this record to a new log, and gives the status."""
    subprocess.check_call(["openssl", "genpkey", "-algorithm", "ed25519", "-out", "key.pem"])
    public = subprocess.check_output("openssl pkey -in key.pem -pubout -outform DER".split())[-32:]
    token = field("token", "POST", "/join", {"name": name, "password": PASSWORD})
    call("POST", "/logs", {"name": name, "public_key": public.hex()}, token)
    key = field("key", "POST", f"/logs/{name}/keys", {"label": "a", "password": PASSWORD}, token)

    records = [record] * publish.MAX_RECORDS
    form, content_type = publish.form_for(name, "key.pem", records, 0)
    return lambda: call("POST", f"/logs/{name}/uploads", form, key, content_type)[0]


def check_burst():
    # A blank line is one byte to send, and its leaf takes 32 to hold.
    flood, largest = new_publisher("eve", b""), new_publisher("ann", b"x" * 166)
    with ThreadPoolExecutor(BURST) as pool:
        sent = [pool.submit(flood) for _ in range(BURST)]
        finished = as_completed(sent)
        for _ in range(20):
            next(finished)
        honest = [largest() for _ in range(3)]
    statuses = Counter(upload.result() for upload in sent)

    records = sum(log["uploads"] for log in field("logs", "GET", "/logs"))
    segments = sum(entry.is_file() and entry.name[0] != "-" for entry in os.scandir("data/blobs"))
    found = f"ann got {honest}, eve {dict(statuses)}: {segments} segments and {records} records"
    assert honest == [201] * 3, found
    answered = BURST - statuses[503]  # A busy server may say so.
    assert statuses[201] == min(answered, 101), found  # The first, and 100 repeats of its head.
    assert statuses[200] == answered - statuses[201], found
    assert segments == records == statuses[201] + 3, found


with open("server.log", "w") as log:
    settings = {**os.environ, "DATA": "data", "STET_MEMORY": "512M"}
    server = subprocess.Popen([os.environ["PROGRAM"]], env=settings, stdout=log, stderr=log)
try:
    wait_for_server()
    check_burst()
finally:
    server.terminate()
    server.wait()
