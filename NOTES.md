# Notes

## Rules that must always hold

### Accounts
1. While `JOIN_CODE` is set, nobody gets an account without it. It's in no reply or log line.
2. Once a password is changed, neither the old one nor any earlier session works, even after a
   restart.

### Keys
3. Nobody can move a log's pin, or have it blamed for a rewind, without its API key and a head that
   it signed.
4. Nobody can replace a log's public key without its owner's session and password. Once the log has
   a pinned head, or any record with a good signature, its key never changes, even when a request
   to replace it and a first upload arrive at once.

### Pins
5. A log's pinned tree size never decreases.
6. A refused upload leaves the pinned size and root exactly as they were.
7. An accepted upload's tree reproduces the previously pinned root from its first pinned-size
   leaves.
8. For every tree size n of at least 2, the function that splits a tree returns a power of two k
   with k < n ≤ 2k.

### Records and segments
9. Every stored segment belongs to exactly one log and one accepted or refused upload, whose record
   is never changed or removed. No upload moves a pin without its record.
10. Only a log's owner can read the segments of a private log, or those of any log's refused old
    news. Others learn nothing of a private log's segments beyond what README.md lists.

### Allowances and quotas
11. Old news never adds more to a log than its allowances permit, even when uploads arrive at once
    or the server restarts. A used-up allowance never keeps any other upload from being recorded.
12. A rewind that isn't old news is recorded even past a quota, until its log has done that 10
    times. That limit also holds when uploads arrive at once or the server restarts.
13. Within the default quotas, one account's uploads can't fill the memory, or leave more pending
    heads than one upload can settle.

### Forks
14. A head is only called `forked` if the log's key signed it and the pinned tree contradicts it. So
    a publisher who only signs heads of one growing list of records never has a fork, whatever
    anyone sends, in whatever order.
15. A record's standing only ever changes from `pending`, and is never `pending` once the pin has
    reached its size, even after a crash.
16. Each forked head of a record is listed as a fork, whatever its verdict or the quotas. A listed
    fork is never changed, removed or listed twice, even when requests arrive at once or the server
    restarts.
17. A check moves no pin, adds no record or rewind, and makes nothing old news. Checks add at most
    100 forks to a log, and a flood of them doesn't make uploads fail.

## Other rules

### Accounts and logs
- An empty `JOIN_CODE` is too short, and stops the server from starting. The code is only needed to
  join, so setting or changing it shuts no member out.
- Neither an account nor a log can be deleted. A publisher who loses a key that's in use registers a
  new log.
- A new password is checked before the present one, so a request with both wrong gets 400. It may be
  the same as the present one, and still ends every session.
- A log's name is 1 to 100 of a-z, 0-9, `-`, `_` and `.`, and doesn't start with `.`. An account has
  at most 100 logs, and a log at most 100 API keys.
- A public key that isn't on the curve, or that anyone could sign for, can't be registered, or
  replace another.
- A request to replace a key is refused for its caller first, then its password, then the new key,
  and last because the present one is in use. A malformed body gets 400 from any member.
- Only a record puts a key in use, so a check doesn't, and nor does an upload that a quota stopped.

### Uploads
- A record is a line's bytes without the line feed. An empty line is a record, a carriage return is
  part of one, and the last line needs no line feed.
- A segment starts at leaf 0 or at any size that the log has been pinned at, so a log can't begin
  partway. Pinned leaves that it repeats have to be the same.
- An upload of the head that's already pinned needs no proof, so a script can retry after a lost
  reply. It's old news, so the pin keeps its time and watchers hear nothing. An `idempotency-key`
  header on an upload is ignored.
- A first upload may be of the empty tree. One that's refused pins nothing, and is never a rewind.
- A `rewritten` rewind may come from a broken script, and a `bad_signature` record says nothing
  about the log's publisher.
- Signed heads are public, so whoever has a log's API key can send an earlier one again, and it's
  called a rewind. That's old news, so the allowance limits how many are recorded.
- A request that's malformed, too large or without the log's API key leaves no record.
- Every record counts toward the quotas, even a refusal, old news or a rewind that passed one. An
  upload that would pass both is told of the one on bytes, which an empty segment never passes.
- A rewind that fits the quotas isn't one of its log's 10, and raising a quota gives none back.

### Forks and checks
- An upload that leaves no record lists no fork, even if its head, its proof or its segment shows
  one. A check of that head lists it, once the pin has reached its size.
- A segment is only looked at for a fork as it arrives. A larger head that an earlier build left
  `pending` stays so until it's sent again, or the pin reaches it.
- A fork that has an `upload` has that record's signature. Any other has the one that was checked.
- A check that arrives as the key is replaced may be judged by the old key. It lists no fork.
- The forks among records from before there were standings count as found together, at the time of
  the last of that log's uploads from then.

### When the server is busy, full or damaged
- Eight uploads are worked on at once, and logs take turns. One that has waited 30 seconds gets 503,
  leaves no record, and can be sent again.
- Two checks are worked on at once. One that has waited 10 seconds gets 503, as may any while the
  server is busy.
- While the disk or the memory is full, a check that would list a new fork gets 507, and so may old
  news that's past its allowance.
- While the memory is full, a change of password may get 503.
- A check, or an upload of a smaller tree, gets 503 if its standing takes a stored segment, and
  neither that nor its copy can be read. That upload leaves no record.
- An upload is accepted even if its segment's copy can't be written.
