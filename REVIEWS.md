# Reviews

## 2027-01-07, of 4dc0749

**No bug found.** All of this was tried on the built server:
- 120 logs of random honest, forked and damaged uploads and checks, six at a time, against a model
  written for this review. All 5,880 records and 917 forks agreed, before and after a kill.
- The edges of each limit, odd bytes in records, odd forms, names and cursors, and a million records
  through examples/publish.py. The largest segment took 0.13 s.
- A log's routes as a stranger, another member, another log's API key and a revoked one, and bad
  join codes.
- Uploads at once against the quotas and an allowance, and 25 races of a new key with a first upload.
- 15 kills while busy, failed writes and syncs, the previous build's data, and a stored segment that
  was missing, cut short, altered, swapped or linked. No answered upload was lost, and a damaged
  segment always got 503.
- Stalled uploads, 4,000 watchers, and floods of checks and bad signatures. Another log's uploads
  still got 201.

### For the owner to decide
README.md or NOTES.md allows each of these, so none counts as a bug. Each was seen, and could hurt a
user. The worst are first.

1. **One member can stop every log for good, within the default quotas.** With the 512 MB that
   README.md gives as the least, 128,000 refused uploads with empty segments and 64-hash proofs
   filled the memory in under 5 minutes. Another owner's honest upload and a rewind then both got
   507, even after a restart. `JOIN_CODE` only keeps strangers from this. Should the default quota
   of 1,000,000 uploads follow the memory?
2. **One member can hold up all other writers, again and again.** A log pinned at 3 was sent 800,000
   signed heads of size 5, which took 22 minutes. Its honest upload of size 6 then got 413
   `over_memory` on a server with 8 GB, and another log's upload waited 18 s for it. After a restart
   it was the same, with a wait of 21 s. The failed upload leaves no record, so no quota limits
   repeats. The pin stayed at 3, and none of the 800,000 forks was listed. The last ticket chose
   no limit on pending heads, but may not have weighed the repeats.
3. **A rewrite can stay `pending` even when its own segment shows it.** A log pinned at 4 was sent a
   tree of 9 other records, with all 9 in the segment and the RFC's proof. It was a `rewritten`
   rewind, but `pending`, and the log showed 0 forks, so a watcher of forks would hear nothing. At
   any other pinned size, leaving out the proof does the same. If the publisher never extends the
   pinned tree again, that never settles. Should a segment count as evidence?
4. **A forked head that an auditor sent can be forgotten.** One checked while it was larger than the
   pin got `pending`, and wasn't listed when the pin passed it. A publisher can also spend the 100
   places for checked forks on heads of their choosing. The auditor's then got `forked` with `fork`
   null.
5. **An API key alone can give an honest log 100 rewinds.** Sending the public head of upload 1 again,
   after upload 2, took `rewinds` to 100 for good. `forks` stayed 0, but the count doesn't say that
   they were false alarms.
6. **An API key alone can publish any text under a public log's name.** An upload with a bad
   signature and the segment `any text` got 422. Anyone could then download that text, and nobody
   can remove it.
7. **A broken first upload makes the key final.** After a `bad_segment` with nothing pinned, replacing
   the key got 409 `key_in_use`. This is already an open question in NOTES.md.

### What's called proved
A scratch copy with these six slips, all at once, still passed `stet prove`. README.md now says that
each of those jobs is only tested.
- A check takes bad signatures, and refuses good ones.
- A record's standing is worked out from the opposite of whether it's a listed fork.
- Old news adds nothing to its allowance's count of records.
- Checks may add 1,000 forks.
- A log that's registered as private is saved as public.
- A rewind is answered with 201.

## 2027-01-07, of 9706fae

**One bug, in the publisher's script. None was found in the server.**

### Bug: examples/publish.py takes minutes to publish an existing log
- **Input.** Register a log as README.md shows, and run `seq 5000000 > audit.log`, which makes 39 MB.
  Then run `examples/publish.py $url/logs/audit key.pem audit.log`.
- **The right answer** is the same 50 uploads, in seconds. A plain Python client sent 5 million longer
  records, in the same segments and with their proofs, in 12 s, of which the server took 1.6 s. A team
  that already keeps an audit log starts with a backlog like this, and this is the script that
  README.md gives them.
- **What it did.** It took 380 s on an idle machine. The pin was at 5,000,000 in the end, and no upload
  was refused. The time grows with the square of the backlog: with other work running, 1, 2 and 5
  million records of about 25 bytes took 21, 80 and 447 s.

### What else was tried
This review looked where the last one hadn't. All of it was on the built server, apart from the last
line.
- Odd settings: join codes with spaces, accents or bad UTF-8, malformed quotas, and `DATA` with
  links, `..` or odd bytes. Also segments linked to another folder, and a second server on one store.
- An API key that was revoked, and a session that was ended, while its request's body was arriving.
- Repeated idempotency keys, cross-site posts, and HEAD, range and conditional requests for a private
  segment. Forms that were chunked, compressed or cut short, or had their boundary in a record.
- An allowance through five kinds of passing disk fault. It stopped at 100 each time, and no segment
  strayed.
- 8 stops by SIGTERM under load, some during a rewrite of the journal, on six logs with names such
  as `a`, `a.` and `a-`. All 84,242 records kept their segments and had the right standing, and
  watching gave every head once.
- 1,700 stalled downloads, 1,500 stalled checks and 2,000 watchers, each in turn. Another caller's
  uploads, reads and checks still took 0.2 s at most. One address's watchers don't use up another's.
- In a scene, 400 days passing, the clock moved by years each way, and a power cut.

### For the owner to decide
README.md or NOTES.md allows each of these, and the last review doesn't list them. Each was seen. The
worst are first.

1. **A log that really lost its newest records is called a false alarm.** A log pinned at 5 was cut
   back to its first 3, and uploaded. That was a `shrunk` rewind, but `consistent`, with 0 forks, so
   no watcher hears of it. README.md tells auditors that such a rewind "was a false alarm". The
   service can't tell it from a late upload, and deleting the end is an easy way to hide something.
   Should README.md warn of that?
2. **A leaked password can't be taken back.** Someone who logged in with it still read private
   segments after the owner had logged out and in again. They also revoked the script's API key, so
   its next upload got 401. No route changes a password, or ends another session.
3. **Any member can hold a log under another's name and public key.** One registered `acme` with the
   real publisher's key, and pinned a head that the publisher had signed. The publisher got 409
   `name_taken`, and 403 for an API key. Auditors see the right key, but checks of two different
   trees of size 5 both got `pending`, and only that member can move the pin.
4. **Two signed roots of one size aren't a fork while they're larger than the pin.** A log pinned at 3
   got two records of size 6 with different roots, each a `bad_segment`. Both were `pending`, with 0
   rewinds and 0 forks, though together they prove that the publisher signed two histories.
5. **A stranger can work out a private record that has few possibilities.** The public proof gave
   away `ann paid bo 4217` in a search of a million amounts, which took under a second. README.md
   warns of this, but its own example has no random bytes on its lines.
6. **One log's API key can stop its owner's other logs, if the quota is small.** With a quota of 20
   uploads, 18 with bad signatures used it up, and the other log's honest upload got 507. That log's
   next 10 rewrites were recorded. Two more got 507, and left no record or fork.
