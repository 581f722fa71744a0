"""What the Python scripts here share: starting the built server, and calling it."""
import contextlib
import hashlib
import http.client
import json
import os
import subprocess
import sys
import time
from concurrent.futures import ThreadPoolExecutor

from plain_tree import proof_from, root_of

PASSWORD = "a long password"
BASE_POINT = bytes.fromhex("58" + "66" * 31)
GROUP_ORDER = 2**252 + 27742317777372353535851937790883648493


def call(method, path, body=None, token=None, content_type="application/json"):
    headers = {"Content-Type": content_type} if body else {}
    if token:
        headers["Authorization"] = f"Bearer {token}"
    connection = http.client.HTTPConnection("127.0.0.1", int(os.environ["PORT"]), timeout=300)
    connection.request(method, path, json.dumps(body) if type(body) is dict else body, headers)
    reply = connection.getresponse()
    return reply.status, reply.read()


def field(name, *request):
    return json.loads(call(*request)[1])[name]


def wait_for(server):
    for _ in range(300):
        if server.poll() is not None:
            break
        try:
            return call("GET", "/healthz")
        except ConnectionRefusedError:
            time.sleep(0.1)
    sys.exit("the server didn't start")


@contextlib.contextmanager
def running_server(memory, wrapper=(), **others):
    with open("server.log", "w") as log:
        settings = {**os.environ, "DATA": "data", "STET_MEMORY": memory, **others}
        command = [*wrapper, os.environ["PROGRAM"]]
        server = subprocess.Popen(command, env=settings, stdout=log, stderr=log)
    try:
        wait_for(server)
        yield
    finally:
        server.terminate()
        server.wait()


def sign_up(name):
    return field("token", "POST", "/join", {"name": name, "password": PASSWORD})


def new_log(name, public_key, token=None):
    """Registers a log, and returns an API key for it. With no token, it gets a new owner."""
    token = token or sign_up(name)
    call("POST", "/logs", {"name": name, "public_key": public_key.hex()}, token)
    return field("key", "POST", f"/logs/{name}/keys", {"label": "a", "password": PASSWORD}, token)


def new_openssl_key(key_file):
    """Writes a private key for examples/publish.py, and returns its public key."""
    subprocess.check_call(["openssl", "genpkey", "-algorithm", "ed25519", "-out", key_file])
    command = ["openssl", "pkey", "-in", key_file, "-pubout", "-outform", "DER"]
    return subprocess.check_output(command)[-32:]


def sign_head(name, size, root):
    """Signs for the key BASE_POINT as src/signer.tests does, with 1 for the scalar and the nonce."""
    message = f"log-root/v1\n{name}\n{size}\n{root.hex()}\n".encode()
    k = int.from_bytes(hashlib.sha512(BASE_POINT * 2 + message).digest(), "little")
    return BASE_POINT + ((k + 1) % GROUP_ORDER).to_bytes(32, "little")


def upload(name, key, size, root, proof=(), segment=b""):
    """Sends a signed head to a log whose public key is BASE_POINT."""
    fields = {
        "size": size,
        "root": root.hex(),
        "signature": sign_head(name, size, root).hex(),
        "proof": ",".join(node.hex() for node in proof),
    }
    part = "--end\r\nContent-Disposition: form-data; name="
    form = "".join(f'{part}"{field}"\r\n\r\n{value}\r\n' for field, value in fields.items())
    form += f'{part}"segment"; filename="segment.log"\r\n\r\n'
    body = form.encode() + segment + b"\r\n--end--\r\n"
    return call("POST", f"/logs/{name}/uploads", body, key, "multipart/form-data; boundary=end")


def check_head(name, size, root):
    """Checks a signed head of a log whose public key is BASE_POINT."""
    head = {"size": size, "root": root.hex(), "signature": sign_head(name, size, root).hex()}
    return call("POST", f"/logs/{name}/checks", head)


def outcome(reply):
    status, body = reply
    return status, json.loads(body).get("error")


def numbered(size, first=b"r0"):
    """The records r0, r1 and so on, with `first` in place of r0."""
    return [first] + [b"r%d" % n for n in range(1, size)]


def send_tree(name, key, size, pinned, first=b"r0"):
    """Uploads numbered records, from the pinned size. Returns the status and error."""
    records = numbered(size, first)
    segment = b"".join(record + b"\n" for record in records[pinned:])
    return outcome(upload(name, key, size, root_of(records), proof_from(pinned, records), segment))


def check_tree(name, size, first=b"r0"):
    """Checks the head of numbered records, and returns the reply's JSON."""
    return json.loads(check_head(name, size, root_of(numbered(size, first)))[1])


def flood(name, key, count):
    """Sends up to `count` new heads of size 5 with the longest proof. Returns what stopped it."""
    numbers = iter(range(count))

    def send_until_stopped(_):
        for number in numbers:
            root = number.to_bytes(32, "big")
            answer = outcome(upload(name, key, 5, root, proof=[root] * 64))
            if answer != (409, "rewind"):
                return answer

    with ThreadPoolExecutor(8) as pool:
        return set(pool.map(send_until_stopped, range(8))) - {None}
