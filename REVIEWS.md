# Reviews

## 2027-01-07, of 4dc0749

**No bug found.** All of this was tried on the built server:
- 120 logs of random honest, forked and damaged uploads and checks, six at a time, against a model
  written for this review. All 5,880 records and 917 forks agreed, before and after a kill.
- The edges of each limit, odd bytes in records, odd forms, names and cursors, and a million records
  through examples/publish.py. The largest segment took 0.13 s.
- A log's routes as a stranger, another member, another log's API key and a revoked one, and bad
  join codes.
- Uploads at once against the quotas and an allowance, and 25 races of a new key with a first upload.
- 15 kills while busy, failed writes and syncs, the previous build's data, and a stored segment that
  was missing, cut short, altered, swapped or linked. No answered upload was lost, and a damaged
  segment always got 503.
- Stalled uploads, 4,000 watchers, and floods of checks and bad signatures. Another log's uploads
  still got 201.

### For the owner to decide
README.md or NOTES.md allows each of these, so none counts as a bug. Each was seen, and could hurt a
user. The worst are first.

1. **One member can stop every log for good, within the default quotas.** With the 512 MB that
   README.md gives as the least, 128,000 refused uploads with empty segments and 64-hash proofs
   filled the memory in under 5 minutes. Another owner's honest upload and a rewind then both got
   507, even after a restart. `JOIN_CODE` only keeps strangers from this. Should the default quota
   of 1,000,000 uploads follow the memory?
2. **One member can hold up all other writers, again and again.** A log pinned at 3 was sent 800,000
   signed heads of size 5, which took 22 minutes. Its honest upload of size 6 then got 413
   `over_memory` on a server with 8 GB, and another log's upload waited 18 s for it. After a restart
   it was the same, with a wait of 21 s. The failed upload leaves no record, so no quota limits
   repeats. The pin stayed at 3, and none of the 800,000 forks was listed. The last ticket chose
   no limit on pending heads, but may not have weighed the repeats.
3. **A rewrite can stay `pending` even when its own segment shows it.** A log pinned at 4 was sent a
   tree of 9 other records, with all 9 in the segment and the RFC's proof. It was a `rewritten`
   rewind, but `pending`, and the log showed 0 forks, so a watcher of forks would hear nothing. At
   any other pinned size, leaving out the proof does the same. If the publisher never extends the
   pinned tree again, that never settles. Should a segment count as evidence?
4. **A forked head that an auditor sent can be forgotten.** One checked while it was larger than the
   pin got `pending`, and wasn't listed when the pin passed it. A publisher can also spend the 100
   places for checked forks on heads of their choosing. The auditor's then got `forked` with `fork`
   null.
5. **An API key alone can give an honest log 100 rewinds.** Sending the public head of upload 1 again,
   after upload 2, took `rewinds` to 100 for good. `forks` stayed 0, but the count doesn't say that
   they were false alarms.
6. **An API key alone can publish any text under a public log's name.** An upload with a bad
   signature and the segment `any text` got 422. Anyone could then download that text, and nobody
   can remove it.
7. **A broken first upload makes the key final.** After a `bad_segment` with nothing pinned, replacing
   the key got 409 `key_in_use`. This is already an open question in NOTES.md.

### What's called proved
A scratch copy with these six slips, all at once, still passed `stet prove`. README.md now says that
each of those jobs is only tested.
- A check takes bad signatures, and refuses good ones.
- A record's standing is worked out from the opposite of whether it's a listed fork.
- Old news adds nothing to its allowance's count of records.
- Checks may add 1,000 forks.
- A log that's registered as private is saved as public.
- A rewind is answered with 201.
