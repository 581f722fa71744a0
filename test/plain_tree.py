"""RFC 6962's definitions, word for word, for the scripts here to compare with."""
import hashlib


def split(size):
    return 1 << ((size - 1).bit_length() - 1)


def root_of(records):
    if len(records) <= 1:
        return hashlib.sha256(b"\0" + records[0] if records else b"").digest()
    half = split(len(records))
    return hashlib.sha256(b"\1" + root_of(records[:half]) + root_of(records[half:])).digest()


def proof_from(shared, records, is_known=True):
    if not 0 < shared < len(records):
        return [] if is_known else [root_of(records)]
    half = split(len(records))
    if shared <= half:
        return proof_from(shared, records[:half], is_known) + [root_of(records[half:])]
    return proof_from(shared - half, records[half:], False) + [root_of(records[:half])]
