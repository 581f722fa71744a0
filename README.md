# Log Root Pinning Verifier

An HTTP service that lets outsiders notice if an append-only log is rewritten. Publishers upload
each new segment with a signed Merkle root. The service pins a log's first root, and replaces it
only with one that's shown to extend it. An upload that shrinks the tree or alters earlier leaves is
refused as a rewind, and kept as evidence that anyone can fetch.

## Running it

    stet build
    tmp/main

It listens on `HOST` and `PORT` (127.0.0.1:8080), and keeps its data in the folder `DATA` (data).
`MAX_BYTES_PER_OWNER` (10 GiB) and `MAX_UPLOADS_PER_OWNER` (1,000,000) limit what one account stores.

In another shell, sign up, register a log with its public key, and get an API key for its script:

    url=http://127.0.0.1:8080
    field() { python3 -c "import json, sys; print(json.load(sys.stdin)['$1'])"; }
    openssl genpkey -algorithm ed25519 -out key.pem
    public=$(openssl pkey -in key.pem -pubout -outform DER | tail -c 32 | od -An -v -tx1 | tr -d ' \n')
    token=$(curl -s $url/join --json '{"name": "ann", "password": "a long password"}' | field token)
    curl -s $url/logs --oauth2-bearer $token --json '{"name": "audit", "public_key": "'$public'"}'
    export LOG_API_KEY=$(curl -s $url/logs/audit/keys --oauth2-bearer $token \
      --json '{"label": "cron", "password": "a long password"}' | field key)

Then publish two records, try to rewrite one, and look as an auditor would:

    printf 'ann logged in\nann paid bo\n' > audit.log
    examples/publish.py $url/logs/audit key.pem audit.log
    printf 'ann logged in\nnothing happened\n' > audit.log
    examples/publish.py $url/logs/audit key.pem audit.log    # 409, a rewind
    curl -s $url/logs/audit/head
    curl -s "$url/logs/audit/uploads?only_rewinds=true"
    curl -s "$url/logs/audit/watch?after=2"    # waits for a larger head

## Routes

| Route | Who | What |
|-|-|-|
| `POST /join`, `POST /login` | anyone | Take `name` and `password`, and return a bearer `token` |
| `POST /logout` | a member | Ends that session |
| `POST /logs` | a member | Takes `name`, `public_key` and optionally `public_segments` |
| `POST /logs/:name/keys` | its owner | Takes `label` and `password`, and shows the API `key` once |
| `GET /logs/:name/keys`, `DELETE /logs/:name/keys/:id` | its owner | List and revoke keys |
| `POST /logs/:name/uploads` | its API keys | Takes the form below |
| `GET /logs`, `GET /logs/:name` | anyone | The public key, the head, and counts of uploads and rewinds |
| `GET /logs/:name/head` | anyone | The pinned size, root and signature |
| `GET /logs/:name/uploads`, `…/uploads/:number` | anyone | The history, oldest first, or `?only_rewinds=true` |
| `GET /logs/:name/uploads/:number/segment` | its owner, or anyone if public | The segment as it was sent |
| `GET /logs/:name/watch?after=SIZE` | anyone | The `heads` pinned since that size, as soon as there is one |

A list takes `limit`, up to 200, and `from`, which is the last page's `next`.

A watch returns up to 100 heads, oldest first, or none after 25 seconds. Ask again with the last
one's size, and you miss none. Without `after`, it starts at the head that's pinned now.

## An upload

It's a `multipart/form-data` form. The tree is that of RFC 6962, with SHA-256.

| Field | Holds |
|-|-|
| `segment` | A file of the tree's newest records, one on each line: at most 100,000, in 16 MiB |
| `size` | The number of leaves in the whole tree |
| `root` | Its root, in hex |
| `signature` | Ed25519, in hex, of `log-root/v1\nNAME\nSIZE\nROOT\n`, with the root in lower-case hex |
| `proof` | The RFC's consistency proof from the pinned size, as hashes in hex with commas between. A first upload needs none |

An accepted upload gets 201 and its record. A refused one gets an `error`, a `message` and its
record as `upload`, whose `reason` is one of these:

| Status and `error` | `reason` | When |
|-|-|-|
| 409 `rewind` | `shrunk` | The tree is smaller than the pinned one |
| 409 `rewind` | `rewritten` | Neither the proof nor the segment shows that it extends the pinned one |
| 422 | `bad_signature` | The log's key didn't sign it |
| 422 | `bad_proof` | The segment shows that it extends the pinned tree, but the proof doesn't |
| 422 | `bad_segment` | The proof is fine, but the segment doesn't lead to the signed root |

## What a private log shows

Unless a log was registered with `public_segments`, only its owner can download its segments. Anyone
can still see its name and public key, and for each upload, accepted or refused:
- when it came, and what became of it
- its size, root, signature and proof
- its segment's SHA-256, its length in bytes and its number of records

**Those hashes let an outsider confirm a guess.** The SHA-256 confirms one at a whole segment. So do
the root and the proof, and a hash in a proof may cover just one record. If a record could be
guessed, as `ann logged in` could, have the log's writer put 16 random bytes, in hex, on each line.

## What's proved, and what's tested

Proved, taking the store's library on trust:
- No route lowers a pinned size, or changes the root at the same size. Only an accepted upload moves
  a pin, and a refused one leaves it exactly as it was.
- An accepted upload's tree has the signed root, and reproduces the previously pinned root from its
  first pinned-size leaves. A signed upload whose leaves do that, and whose segment starts at 0 or
  at a size that was once pinned, is never called a rewind, and is accepted if its proof passes.
  Both rest on a saved summary of the leaves before the segment. Each summary is proved right when
  it's made, but finding the right one is only tested.
- For every size n of at least 2, a tree is split at a power of two k with k < n ≤ 2k.
- Recording an upload puts its segment in one new record, under one log. No route changes or removes
  a record.
- An upload that fails the signature check is refused, and not as a rewind.

Only tested:
- That leaves and nodes are hashed, and consistency proofs and signatures are checked, as the RFCs
  say. The tests use published vectors, a plain version of RFC 6962, and OpenSSL's signatures. The
  Ed25519 check is this project's own. No cryptographer has reviewed it, or Stet's SHA-256.
- Reading the form, who may call each route, the replies and watching.
- That every record keeps its segment through crashes, power cuts and a full disk, and that a restart
  deletes a segment whose record was never saved.
