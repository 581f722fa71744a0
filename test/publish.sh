#!/bin/sh
# Drives the built server with the example publisher, whose hashing and signing aren't the server's.
set -e
publisher="$(dirname "$0")/../examples/publish.py"
log="$URL/logs/audit"
server=
watcher=
slow_run=
trap 'kill $server $watcher $slow_run 2>/dev/null || true' EXIT

wait_until() {
  for _ in $(seq 300); do
    if "$@"; then return; fi
    sleep 0.1
  done
  echo "gave up waiting for: $*" >&2
  exit 1
}

start() {
  "$PROGRAM" >>server.log 2>&1 &
  server=$!
  wait_until curl -fs -o /dev/null "$URL/healthz"
}

field() { python3 -c 'import json, sys; print(json.load(sys.stdin)[sys.argv[1]])' "$1"; }
expect() { [ "$1" = "$2" ] || { echo "expected '$2', but got '$1'" >&2; exit 1; }; }
pinned_size() { curl -fsS "$log/head" | field size; }
publish() { python3 "$publisher" "$log" key.pem "$1" >reply.txt; }
refusal_of() { { publish "$1" || true; } 2>&1 | cut -d, -f1; }

# An empty join code is too short, and doesn't leave sign-up open.
expect "$(JOIN_CODE= timeout 30 "$PROGRAM" >>server.log 2>&1 || echo $?)" 2

start
openssl genpkey -algorithm ed25519 -out key.pem
public_key=$(openssl pkey -in key.pem -pubout -outform DER | tail -c 32 | od -An -v -tx1 | tr -d ' \n')
password='"password": "a long password"'
owner="Authorization: Bearer $(curl -fsS "$URL/join" --json "{\"name\": \"ann\", $password}" | field token)"
curl -fsS -o /dev/null -H "$owner" "$URL/logs" --json "{\"name\": \"audit\", \"public_key\": \"$public_key\"}"
LOG_API_KEY=$(curl -fsS -H "$owner" "$log/keys" --json "{\"label\": \"cron\", $password}" | field key)
export LOG_API_KEY

# A record can have any byte but a line feed. A watcher hears of the next head.
printf 'one\n\ntwo\r\n\377\000three\n' >audit.log
publish audit.log
curl -fsS "$log/watch?after=4" >news.json &
watcher=$!
seq 7 >>audit.log
publish audit.log
wait $watcher
watcher=
expect "$(cut -d, -f1 news.json)" '{"heads":[{"size":11'

# Rewinds are refused, and are still on record after a crash.
head -n 6 audit.log >shrunk.log
{ echo forged; tail -n +2 audit.log; echo more; } >rewritten.log
expect "$(refusal_of shrunk.log)" '409 {"error":"rewind"'
expect "$(refusal_of rewritten.log)" '409 {"error":"rewind"'
kill -9 $server
wait $server 2>/dev/null || true
start
expect "$(pinned_size)" 11
expect "$(curl -fsS "$log" | field rewinds)" 2

# Only the second of those is a fork. An auditor can check its head, or the pinned one.
head_in() { python3 -c 'import json, sys
shown = json.load(sys.stdin)
print(json.dumps({name: shown[name] for name in ["size", "root", "signature"]}))'; }
check() { curl -fsS "$log/checks" --json "$(curl -fsS "$1" | head_in)"; }
expect "$(curl -fsS "$log/uploads/3" | field standing)" consistent
expect "$(check "$log/uploads/4")" '{"standing":"forked","fork":1}'
expect "$(check "$log/head")" '{"standing":"consistent","fork":null}'

# The largest segment, 100,000 records in 16 MiB, is kept whole.
python3 -c '
import sys
lines = b"".join(b"%0166d\n" % n for n in range(99_999))
sys.stdout.buffer.write(lines.ljust((16 << 20) - 1, b"x") + b"\n")' >largest.log
cat largest.log >>audit.log
publish audit.log
expect "$(pinned_size)" 100011
curl -fsS -H "$owner" "$log/uploads/5/segment" | cmp - largest.log

# One byte more is too much.
{ cat audit.log; head -c 16777216 /dev/zero; echo; } >too_large.log
expect "$(refusal_of too_large.log)" '413 {"error":"too_large"'
expect "$(curl -fsS "$log" | field uploads)" 5

# A slow run of the publisher, overtaken by the next one, mustn't get an honest log blamed.
mkdir slow
cat >slow/openssl <<END
#!/bin/sh
touch signing
sleep 5
exec "$(command -v openssl)" "\$@"
END
chmod +x slow/openssl
echo early >>audit.log
PATH="$PWD/slow:$PATH" python3 "$publisher" "$log" key.pem audit.log >/dev/null &
slow_run=$!
wait_until test -e signing
echo late >>audit.log
publish audit.log
wait $slow_run
slow_run=
expect "$(pinned_size)" 100013
expect "$(curl -fsS "$log" | field rewinds)" 2

# An idle publisher goes on succeeding once its repeats are no longer recorded.
log="$URL/logs/idle"
curl -fsS -o /dev/null -H "$owner" "$URL/logs" --json "{\"name\": \"idle\", \"public_key\": \"$public_key\"}"
LOG_API_KEY=$(curl -fsS -H "$owner" "$log/keys" --json "{\"label\": \"cron\", $password}" | field key)
printf 'r%s\n' 0 1 2 3 4 >idle.log
for _ in $(seq 102); do publish idle.log; done
expect "$(field number <reply.txt)" 1
expect "$(curl -fsS "$log" | field uploads)" 101

# A log that was registered with the wrong public key can be corrected, until it's pinned.
log="$URL/logs/mistaken"
wrong_key=3d4017c3e843895a92b70aa74d1b7ebc9c982ccf2ec4968cc0cd55f12af4660c
set_key() { curl -sS -X PUT -H "$owner" "$log/public_key" --json "{\"public_key\": \"$1\", $password}"; }
curl -fsS -o /dev/null -H "$owner" "$URL/logs" --json "{\"name\": \"mistaken\", \"public_key\": \"$wrong_key\"}"
LOG_API_KEY=$(curl -fsS -H "$owner" "$log/keys" --json "{\"label\": \"cron\", $password}" | field key)
expect "$(refusal_of idle.log)" '422 {"error":"bad_signature"'
expect "$(set_key "$public_key" | field public_key)" "$public_key"
publish idle.log
expect "$(pinned_size)" 5
expect "$(set_key "$wrong_key" | field error)" key_in_use

kill $server
wait $server
server=
