"""Prints cases for signatures.stet, one on each line: kind,verdict,key,message,signature.

Every verdict is OpenSSL's. The cases are drawn from a fixed seed, so a failure repeats.
"""
import ctypes
import ctypes.util
import hashlib
import random
import sys
from ctypes import byref, c_size_t, c_void_p

ED25519 = 1087  # OpenSSL's NID_ED25519

# The openssl command is slow to start and can't sign an empty message, so this calls the library.
crypto = ctypes.CDLL(ctypes.util.find_library("crypto"))
crypto.EVP_MD_CTX_new.restype = c_void_p
crypto.EVP_PKEY_new_raw_private_key.restype = c_void_p
crypto.EVP_PKEY_new_raw_public_key.restype = c_void_p


def check(result):
    if not result:
        sys.exit("a call to OpenSSL failed")
    return result


def begin(init, new_key, raw_key):
    key = c_void_p(check(new_key(ED25519, None, raw_key, c_size_t(32))))
    context = c_void_p(check(crypto.EVP_MD_CTX_new()))
    check(init(context, None, None, None, key))
    return context, key


def sign(secret, message):
    context, key = begin(crypto.EVP_DigestSignInit, crypto.EVP_PKEY_new_raw_private_key, secret)
    public, signature = ctypes.create_string_buffer(32), ctypes.create_string_buffer(64)
    check(crypto.EVP_PKEY_get_raw_public_key(key, public, byref(c_size_t(32))))
    size = c_size_t(len(message))
    check(crypto.EVP_DigestSign(context, signature, byref(c_size_t(64)), message, size))
    return public.raw, signature.raw


def case(kind, key, message, signature):
    context, _ = begin(crypto.EVP_DigestVerifyInit, crypto.EVP_PKEY_new_raw_public_key, key)
    size = c_size_t(len(message))
    is_valid = crypto.EVP_DigestVerify(context, signature, c_size_t(64), message, size) == 1
    print(kind, "pass" if is_valid else "fail", key.hex(), message.hex(), signature.hex(), sep=",")


PRIME = 2**255 - 19
ORDER = 2**252 + 27742317777372353535851937790883648493
D = -121665 * pow(121666, -1, PRIME)
IDENTITY = (0, 1)
BASE = (
    0x216936D3CD6E53FEC0A4E231FDD6DC5C692CC7609525A7B2C9562D608F25D51A,
    0x6666666666666666666666666666666666666666666666666666666666666658,
)
OF_ORDER_8 = (
    0x1FD5B9A006394A28E933993238DE4ABB5C193C7013E5E238DEA14646C545D14A,
    0x05FC536D880238B13933C6D305ACDFD5F098EFF289F4C345B027B2C28F95E826,
)


def plus(a, b):
    (x1, y1), (x2, y2) = a, b
    t = D * x1 * x2 * y1 * y2
    x, y = (x1 * y2 + x2 * y1) * pow(1 + t, -1, PRIME), (y1 * y2 + x1 * x2) * pow(1 - t, -1, PRIME)
    return x % PRIME, y % PRIME


def times(count, point):
    if count == 0:
        return IDENTITY
    even = times(count // 2, plus(point, point))
    return plus(even, point) if count % 2 else even


def encode(number):
    return number.to_bytes(32, "little")


def encode_point(point):
    x, y = point
    return encode(y + (x % 2 << 255))


def crafted(kind, secret, nonce, key, r):
    """Signs as RFC 8032 does, but with whatever key and r the signer chooses to send."""
    message = b"a head"
    k = int.from_bytes(hashlib.sha512(r + key + message).digest(), "little")
    case(kind, key, message, r + encode((nonce + k * secret) % ORDER))


def with_a_bit_flipped(data):
    changed = int.from_bytes(data, "little") ^ (1 << random.randrange(8 * len(data)))
    return changed.to_bytes(len(data), "little")


random.seed(8032)

# Each length of message has its own key, so the hash's input ends at every place in a block.
for length in range(300):
    message = random.randbytes(length)
    key, signature = sign(random.randbytes(32), message)
    r, s = signature[:32], signature[32:]
    case("honest", key, message, signature)
    case("damaged key", with_a_bit_flipped(key), message, signature)
    case("damaged message", key, with_a_bit_flipped(message or b"\0"), signature)
    case("damaged r", key, message, with_a_bit_flipped(r) + s)
    case("damaged s", key, message, r + with_a_bit_flipped(s))
    case("s plus the order", key, message, r + encode(int.from_bytes(s, "little") + ORDER))

# Damage changes the hash too, so it can't show that both of r's coordinates are compared. These are
# right but for r's sign, or for a point of small order that's added to r or to the key.
assert times(4, OF_ORDER_8) == (0, PRIME - 1)
small_points = [times(count, OF_ORDER_8) for count in range(8)]
for key_offset in small_points:
    secret, nonce = random.randrange(ORDER), random.randrange(ORDER)
    key, (x, y) = encode_point(plus(times(secret, BASE), key_offset)), times(nonce, BASE)
    for r_offset in small_points:
        for r in [(x, y), (-x, y)]:
            crafted("small offsets", secret, nonce, key, encode_point(plus(r, r_offset)))

# These all stand for the identity, which is r when the nonce is 0. Only the first is its spelling.
for y in [1, 1 + PRIME, 1 + 2**255]:
    crafted("spelling of r", 7, 0, encode_point(times(7, BASE)), encode(y))
