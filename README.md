# Log Root Pinning Verifier

An HTTP service that pins the signed Merkle root of each append-only log, and records any attempt to
rewind one.
