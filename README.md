# Log Root Pinning Verifier

This HTTP service lets outsiders notice if an append-only log, such as an audit log, is rewritten.

A log's *publisher* uploads each new *segment* of its records with a signed *head*, which is the
size and root of the log's Merkle tree. The service *pins* a log's first head, and replaces it only
with one that's shown to extend it. An upload that shrinks the tree or alters earlier records is
refused as a *rewind*, and kept as evidence. A signed head that contradicts the pinned tree is
listed as a *fork*. An *auditor* needs no account to read all of that, to watch for new heads, or to
ask about a head that they were shown.

The rules about pins are proved, and much of the rest is only tested. The last section says which.

## Publishing and auditing a log

The examples need Python 3, curl and OpenSSL 3. Run them in order, from the top of this project.
First build the server and start it:

    stet build
    tmp/main

**Set `JOIN_CODE` before others can reach the server.** Without it anyone can sign up as often as it
takes to fill the memory for good. "For operators" explains that and the other settings.

In another shell, sign up, register a log with its public key, and get an API key for its script:

    url=http://127.0.0.1:8080
    field() { python3 -c "import json, sys; print(json.load(sys.stdin)['$1'])"; }
    openssl genpkey -algorithm ed25519 -out tmp/key.pem
    public=$(openssl pkey -in tmp/key.pem -pubout -outform DER |
      tail -c 32 | od -An -v -tx1 | tr -d ' \n')
    token=$(curl -s $url/join --json '{"name": "ann", "password": "a long password"}' | field token)
    curl -s $url/logs --oauth2-bearer $token --json '{"name": "audit", "public_key": "'$public'"}'
    export LOG_API_KEY=$(curl -s $url/logs/audit/keys --oauth2-bearer $token \
      --json '{"label": "cron", "password": "a long password"}' | field key)

Write two records, and publish them. Each line ends with 16 random bytes, so that nobody can guess
it from the hashes that the service shows:

    record() { echo "$1 $(openssl rand -hex 16)"; }
    record 'ann logged in' > tmp/audit.log
    record 'ann paid bo' >> tmp/audit.log
    examples/publish.py $url/logs/audit tmp/key.pem tmp/audit.log

An auditor who watches the log hears of the next head as soon as it's pinned:

    curl -s "$url/logs/audit/watch?after=2" &
    record 'ann logged out' >> tmp/audit.log
    examples/publish.py $url/logs/audit tmp/key.pem tmp/audit.log
    wait $!

Now try to rewrite a record. The upload gets 409 `rewind`, the pinned head stays as it was, and
anyone can see the attempt:

    sed 's/ann paid bo/nothing happened/' tmp/audit.log > tmp/rewritten.log
    examples/publish.py $url/logs/audit tmp/key.pem tmp/rewritten.log
    curl -s $url/logs/audit/head
    curl -s "$url/logs/audit/uploads?only_rewinds=true"

### Correcting a public key

If a log's first upload gets 422 `bad_signature`, it may have been registered with the wrong key, as
this second log is:

    wrong=3d4017c3e843895a92b70aa74d1b7ebc9c982ccf2ec4968cc0cd55f12af4660c
    curl -s $url/logs --oauth2-bearer $token --json '{"name": "billing", "public_key": "'$wrong'"}'
    billing_key=$(curl -s $url/logs/billing/keys --oauth2-bearer $token \
      --json '{"label": "cron", "password": "a long password"}' | field key)
    record 'bo was billed' > tmp/billing.log
    LOG_API_KEY=$billing_key examples/publish.py $url/logs/billing tmp/key.pem tmp/billing.log

Its owner can replace the key, and then send the upload again:

    curl -s -X PUT $url/logs/billing/public_key --oauth2-bearer $token \
      --json '{"public_key": "'$public'", "password": "a long password"}'
    LOG_API_KEY=$billing_key examples/publish.py $url/logs/billing tmp/key.pem tmp/billing.log

From then on, uploads and checks are judged by the new key. The log keeps its API keys, its records
and what it has spent of its allowances, and an upload that was refused stays refused.

That can be repeated until the key is *in use*. Then the request gets 409 `key_in_use`, even if it
names the present key. A key is in use once a head is pinned, even the empty tree's. It's also in
use once it has signed a refused record, such as a `bad_segment`, since another key's tree could
make a fork of that head. So an auditor can take a log's key as final once the log has a head.

### If a password has leaked

Change it. That ends every session of the account, even this one, and returns a new `token`:

    token=$(curl -s -X PUT $url/password --oauth2-bearer $token \
      --json '{"password": "a long password", "new_password": "another long one"}' | field token)

A wrong `password` gets 403 `bad_password`, and a `new_password` that sign-up would refuse gets 400.

**API keys keep working, so look through them,** since whoever had the password could make their
own. List each log's with `GET /logs/:name/keys`, and revoke any that you don't know. Check the
public key of any log that had no head yet, too. Don't wait: whoever has the password can change it
first, and there's no way to reset one.

## Routes

| Route | Who | What |
|-|-|-|
| `POST /join` | anyone with the `JOIN_CODE`, if it's set | Takes `name`, `password` and `code`, and returns a bearer `token` |
| `POST /login` | anyone | Takes `name` and `password`, and returns a bearer `token` |
| `POST /logout` | a member | Ends that session |
| `PUT /password` | a member | Takes `password` and `new_password`, ends all of their sessions, and returns a new `token` |
| `POST /logs` | a member | Takes `name`, `public_key` and optionally `public_segments` |
| `PUT /logs/:name/public_key` | its owner | Takes `public_key` and `password`, and returns the log. See "Correcting a public key" |
| `POST /logs/:name/keys` | its owner | Takes `label` and `password`, and shows the API `key` once |
| `GET /logs/:name/keys`, `DELETE /logs/:name/keys/:id` | its owner | List and revoke keys |
| `POST /logs/:name/uploads` | its API keys | Takes the form below |
| `GET /logs`, `GET /logs/:name` | anyone | The public key, the head, and counts of uploads, rewinds and forks |
| `GET /logs/:name/head` | anyone | The pinned size, root and signature |
| `GET /logs/:name/uploads`, `…/uploads/:number` | anyone | The history, oldest first, or `?only_rewinds=true` |
| `GET /logs/:name/uploads/:number/segment` | its owner, or anyone if public | The segment as it was sent. That of refused old news is only for the owner. Don't send an API key, which gets 401 |
| `GET /logs/:name/forks` | anyone | The `forks`, in the order that they were found |
| `POST /logs/:name/checks` | anyone | Takes `size`, `root` and `signature`, and returns that head's `standing` and `fork` |
| `GET /logs/:name/watch?after=SIZE` | anyone | The `heads` pinned since that size, as soon as there is one |

A list takes `limit`, up to 200, and `from`, which is the last page's `next`.

A watch returns up to 100 heads, oldest first, or none after 25 seconds. Ask again with the last
one's size, and you miss none. Without `after`, it starts at the head that's pinned now. With
`forks_after=NUMBER`, it also returns as soon as there's a fork with a higher number, and its reply
has the first 100 of those as `forks`.

## An upload

It's a `multipart/form-data` form. The tree is that of RFC 6962, with SHA-256.

| Field | Holds |
|-|-|
| `segment` | A file of the tree's newest records, one on each line: at most 100,000, in 16 MiB |
| `size` | The number of leaves in the whole tree |
| `root` | Its root, in hex |
| `signature` | Ed25519, in hex, of `log-root/v1\nNAME\nSIZE\nROOT\n`, with the root in lower-case hex |
| `proof` | The RFC's consistency proof from the pinned size, as hashes in hex with commas between. A first upload needs none |

An accepted upload gets 201 and its record. A refused one gets an `error`, a `message` and its
record as `upload`, whose `reason` is one of these:

| Status and `error` | `reason` | When |
|-|-|-|
| 409 `rewind` | `shrunk` | The tree is smaller than the pinned one |
| 409 `rewind` | `rewritten` | Neither the proof nor the segment shows that it extends the pinned one |
| 422 | `bad_signature` | The log's key didn't sign it |
| 422 | `bad_proof` | The segment shows that it extends the pinned tree, but the proof doesn't |
| 422 | `bad_segment` | The proof is fine, but the segment doesn't lead to the signed root |

**Send a log's uploads one at a time, each from the size that's pinned now,** as examples/publish.py
does. An honest upload that arrives after a larger one is `shrunk`, and one that follows on from an
upload that never arrived is `rewritten`. Once recorded, either stays for good.

So a rewind doesn't always mean that a log was rewritten. Its `standing` says whether its head
contradicts the pinned tree.

### Old news

An upload is *old news* if it doesn't move the pin, and either its signature is bad, or an earlier
record of that log has the same size and root with a good signature. An API key is enough to send
it, so each log has an allowance for each of six outcomes: accepted, and the five reasons. Old news
is recorded while the log has fewer than 100 records of it with that outcome, and their segments
total less than 16 MiB. An allowance is never renewed, and records from before it count too.

Past the allowance, old news is still judged, but leaves no record and no segment. If it's refused,
it gets the usual reply with `upload` null. If it would be accepted, it gets 200 and the record that
pinned its head, so an idle publisher's script still succeeds. The quotas don't affect either.

The segment of refused old news may hold any text, so only the log's owner can download it, even if
the log's segments are public. Others get 403 `forbidden`, but can still see its record. **Text can
still be published with a signed head that has no record yet,** by anyone who has such a head and an
API key. So don't take a refused upload's segment for the publisher's own words.

### Over a quota

An account's logs share its quotas. An upload that would be stored past one leaves no record, and
gets 403 `over_quota` for bytes, or 507 `too_many_files` for uploads. But a rewind that isn't old
news is still recorded with its segment, and gets 409. Each log may do that 10 times in all.

Recorded old news counts toward the quotas. One log's can come to 600 records and nearly 192 MiB, so
leave room for that.

## Standings and forks

Each size and root that a log's key signed has one standing. Wherever an upload's record is shown,
it has its head's present `standing`, or null if its signature is bad.

| `standing` | When |
|-|-|
| `consistent` | The pinned tree's first `size` records have that root. |
| `forked` | They have another root. Or the head is larger than the pin, and the proof or the segment of a record of it shows that it doesn't begin with the tree that was pinned then |
| `pending` | Neither is known yet, since the head is larger than the pin, or nothing is pinned. The upload that takes the pin to its size or beyond settles it |

A proof shows that if it's valid from the pinned size, but for another root of that size. One from a
power of two never does, since it leaves out the earlier root. A segment shows it if it starts at 0
or at a size that was once pinned, leads to the signed root, and changes a pinned record. **A larger
fork that neither shows stays `pending`** until the pin reaches it.

Each forked head of a record is listed once as a *fork*, whatever its verdict or the quotas. A fork
has its `number`, `size`, `root`, `signature` and `found_at`, and `upload`, which is the first
record of that head with a good signature. Forks are numbered from 1, and those that are found
together go by size and then root. You can list a log's forks, or watch for a larger head or a new
fork. This watch returns at once, since the first example left a fork:

    curl -s $url/logs/audit/forks
    curl -s "$url/logs/audit/watch?after=3&forks_after=0"

Only the quotas limit a log's pending heads, since only its key can sign them. One upload settles
all that it reaches in one change, and **other writers wait meanwhile,** about 4 seconds for 200,000
forks. If the quota is raised to several times that, the upload may be too large to save. It then
gets 413, and the pin stays put.

### Checking a head

A publisher could show you a forked head, and never upload it. So send the service each signed head
that you're shown. You don't need an account. This checks the rewritten head of the first example,
which was upload 3:

    shown() { curl -s $url/logs/audit/uploads/3 | field $1; }
    curl -s $url/logs/audit/checks \
      --json '{"size": 3, "root": "'$(shown root)'", "signature": "'$(shown signature)'"}'

The reply has the head's `standing`, and `fork`, which is its number in the list or null. A bad
signature gets 422 `bad_signature`, whatever the root is. A busy server may answer 503, so try
again.

A forked head that isn't listed yet becomes a fork, with `upload` null. Checks may add 100 forks to
a log in all. After that a new one is still called `forked`, but isn't listed, so keep its
signature. Nothing else is kept, so **if you hear `pending`, ask again** once the pin has reached
that size.

### What an auditor can miss

**A log that really lost its newest records has no fork.** Its upload is a `shrunk` rewind whose
standing is `consistent`, and no watcher hears of it. An honest upload that came late looks just the
same, and the service can't tell the two apart. So auditors should read the rewinds too.

**Any member can register a name with someone else's public key.** The first to ask for a name keeps
it, without showing that the key is theirs. They can pin heads that the real publisher signed for
that name, and nobody else can move the pin. So ask the publisher whether they registered the log.

**Two signed roots of one size can both stay `pending`** while they're larger than the pin, although
together they show that the publisher signed two histories. The service only compares a head with
the pinned tree.

## What a private log shows

Unless a log was registered with `public_segments`, only its owner can download its segments. Anyone
can still see its name and public key, and for each upload, accepted or refused:
- when it came, what became of it, and its head's standing
- its size, root, signature and proof
- its segment's SHA-256, its length in bytes and its number of records

They can also see its forks, and learn the standing of any head that its key signed.

**Those hashes let an outsider confirm a guess.** The SHA-256 confirms one at a whole segment. So do
the root and the proof, and a hash in a proof may cover just one record. If a record could be
guessed, as `ann logged in` could, have the log's writer put 16 random bytes, in hex, on each line.

## For operators

The server listens on `HOST` and `PORT` (127.0.0.1:8080), and keeps its data in the folder `DATA`
(data). Its memory limit is `STET_MEMORY`, as in `2G`, or else the container's or the machine's.

### Who may sign up

With `JOIN_CODE` set, `POST /join` needs the same text in a field `code`, or gets 403
`bad_join_code`. The server doesn't start with a code of under 16 characters. Guesses aren't
limited, so use a random one, as from `openssl rand -hex 16`.

### Memory and quotas

Give the server at least 512 MB of memory, and 1 to 3 KB more for each upload that it will ever
keep, and 0.5 KB for each fork. While memory is full, uploads fail, and some may leave a file with
no record until the next restart.

`MAX_BYTES_PER_OWNER` (10 GiB) and `MAX_UPLOADS_PER_OWNER` limit what one account stores. Unless
it's set, the second is 64 for each whole MiB of the memory limit, and at most 200,000. So it's
32,768 with 512 MiB. An account that's already past it keeps its records, but its pins stay put
until the quota is raised.

**Raising `MAX_UPLOADS_PER_OWNER` lets one account stop the others,** so add memory first. At about
four times the default, its records can fill the memory, and then everyone's uploads get 507, even
after a restart. Well past 200,000, it can leave more pending heads than one upload can settle, and
hold up every other log each time that it tries. Even at the default, **several accounts can still
fill the memory,** and four may be enough.

### Disk

**Give it twice the disk that the segments take.** Each segment that moves a pin is also copied to
`DATA/copies`, and read from there to settle a head. The quotas don't count those copies, and a
backup needn't include them, since each start makes any that are missing:
- The first start on older data copies them all. For 100,000 segments and 1.3 GB, that took 12 to 18
  seconds and 65 MB more memory. Later starts took about a second more than they used to. A start
  that fills the disk stops copying, and answers from the originals, but uploads get 507 until
  there's room.
- A segment whose copy is damaged, or isn't written yet, is searched for each time that it's read.
  That took about half a second among 100,000 files, and among several times that many, the request
  may run out of time. Delete a damaged copy, and the next start replaces it.

### Upgrading

The first start on data from before there were forks reads the segments that it takes to settle the
old records, and stops if one is missing or damaged. That start also adds a few KB to the store. On
a full disk it takes them from the store's reserve, the file `state.room`, and only fails if that
frees no room. Old forks are shown at once, and saved when there's room. An older build refuses the
data from then on, so take a backup first.

## What's proved, and what's tested

In short, it's proved that a pin never shrinks, that a refused upload leaves it alone, and that an
accepted one is signed and extends the pinned tree. It's also proved that an upload's record and a
saved fork never change. The hashes and the signature check themselves are only tested. So are
signing in, finding every fork, the answers to checks, and surviving a crash or a full disk.

The proofs take the server's libraries on trust, and most don't rule out a crash or a hang. They're
about what the server decides and saves. **That a reply reports it correctly is only tested.** Here
*signed* means that an upload passes our signature check, and a root is the one that RFC 6962
defines, given our hashes of leaves and nodes.

Proved of the saved data, for every route, starting from an empty store:
- A pinned size never decreases, and the root never changes at the same size. Only an accepted
  upload moves a pin.
- Each record holds the head that its log really had pinned when it was judged.
- Every accepted upload's root is that of a tree which begins with the pinned one, and its
  consistency proof passes. Later segments are added to that same tree.
- Every record that wasn't refused for its signature was signed by its own log's key.
- Each record belongs to one log, and is never changed or removed. A log keeps its owner.
- A private log never becomes public. Saving that choice when it's registered is only tested.
- A log's key never changes once it has a pin or a signed record. Before that, it only changes in a
  request that's signed in as its owner.
- Old news is only recorded while its allowance has room, and no count of what's been spent goes
  down while the server runs. That those counts are right, even after a restart, is only tested.
- A log has at most 10 records that were found to pass a quota, and each is a rewind that wasn't old
  news. Working out whether an upload passes a quota is only tested.
- A saved fork belongs to one log, and is never changed or removed.
- Checks can only add a limited number of forks to a log. That the limit is 100 is only tested.

Proved of each upload whose form can be read, unless a busy server or a failure stops it first:
- A refused one leaves every pin exactly as it was. An accepted one leaves its own head pinned,
  unless a quota stops it. The accepted tree ends with the segment's leaves.
- A signed tree that's smaller than the pin, or different at the same size, is judged a rewind.
  So is a larger one, unless its proof passes or its segment shows that it extends the pin.
- The RFC's consistency proof passes, between any two sizes, and an upload that has it is never
  called a rewind. A proof that passed for a rewritten tree would show a collision in SHA-256.
- If a publisher only appends, their signed upload is never called a rewind, as long as it's no
  smaller than the pin and its segment starts at 0 or at a size that was once pinned. With the RFC's
  proof, it's accepted, unless a quota stops it.
- If a publisher only signs heads of one growing list, no upload gives their log a fork, whoever
  sends it, short of a collision in SHA-256. Working out an old root from a stored segment, which
  this relies on, is only tested.
- If it's to be recorded, and its segment shows that its larger head is a fork, that's found,
  whatever its proof is. Putting the head in the list is only tested.
- It gets one new record in its own log, except in two cases, where it changes nothing. One is old
  news whose allowance is used up. The other is an upload past a quota, unless it's one of those 10
  rewinds.
- It spends no allowance unless it's old news, and then only that of its own log and outcome.
- Its record holds the file that was just stored for it. So no two records hold the same segment, as
  long as the library gives each upload a new file, and src/state.stet and its parts get no second
  way to add a record.

Also proved:
- For every size n of at least 2, a tree is split at a power of two k with k < n ≤ 2k.
- The route that sends a segment sends it only to its log's owner, unless the log made it public
  and the upload isn't refused old news.
- An upload's entry in the history shows only what's listed under "What a private log shows".
- The default quota of uploads is at most 200,000, and at 4 KiB each they'd take at most a quarter
  of the memory limit. What a record really takes, and reading the limit, are only tested.
- With a join code set, nobody signs up with a password unless they send a text with the code's
  SHA-256. Reading the setting and the field is only tested.
- The route that replaces a key saves nothing until the library has confirmed the caller's password
  in that request. No other route replaces a key, but that isn't proved.
- A signed head is `pending` just when it isn't a listed fork and the pin hasn't reached its size.
  Looking it up in the list is only tested.
- A check that finds its log with no pin says `pending`, with no fork, unless it's refused.
- When a check lists a fork, it changes no pin, record or allowance.
- Uploads and checks wait their turn before their work on a form or a segment, which takes a lot of
  memory. How many may go at once isn't proved.

Checked at each change, as the server runs:
- That a new record doesn't hold another's segment. It's compared with the latest 8 records whose
  segments have the same bytes, and not with older ones.
- That no head is listed twice, and that a fork's `upload` is the first signed record of its head.
- That a log's old forks are saved before it gets a new record, or a fork from a check.

Checked each time that a stored segment is read to find a standing, but not when it's downloaded:
- That it still has its SHA-256, and leads to the root that it pinned.

Only tested:
- That leaves and nodes are hashed, and signatures are checked, as the RFCs say. The tests use
  published vectors and a plain version of RFC 6962. The Ed25519 check is this project's own, and
  test/signatures.stet compares it with OpenSSL's on 1,931 honest, damaged and crafted signatures.
  No cryptographer has reviewed it, or Stet's SHA-256.
- Reading the form, and that the leaves which are judged are those of the file that's stored.
- **That a check refuses a bad signature, and gives the right standing.** So it isn't proved that a
  check can't give an honest log a fork. The proofs show only that the step which tests the
  signature runs first, and that the log has a pin by then, so that its key is final.
- That every forked head of a record is found, and so that the rest are rightly called `consistent`.
  Records from before there were forks also get their standings by code that's only tested. The
  tests use a plain model, crashes and a data folder from before there were forks.
- That a pinned segment can be read back, through crashes and a full disk, and on older data.
- That a flood of checks doesn't fail an upload.
- Who is signed in, who may call each route, the replies and watching.
- That a new password ends the old one and every earlier session, through races and crashes.
- That the join code is in no reply or log line.
- That examples/publish.py sends the RFC's roots and proofs, and hashes a long log about once.
- That a burst of uploads fits in 512 MB, and doesn't fail another log's.
- That no other GET gives away anything more about a private segment. Timing isn't tested.
- That every record keeps its segment through crashes, power cuts and a full disk, and that a
  segment with no record is deleted, at once or by the next restart.

The scripts in test/ need Python 3, curl and OpenSSL 3, and test/full_disk.py is skipped without
strace. The gate doesn't run slow/full_memory.py, which checks that a server still starts when its
history fills its memory, or slow/one_account.py, which fills a default quota at its real size.
