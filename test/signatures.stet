// Compares the server's own Ed25519 check with OpenSSL's, on the cases of signature_cases.py.
import codec
import error
import exec
import io
import /src/ed25519
import /src/hex

const generator: Str = embed "signature_cases.py"

fn passes(key: Str, message: Str, signature: Str) -> Bool? {
  ed25519.verify(
    try hex.to_array<32>(key),
    try codec.from_hex(message),
    try hex.to_array<64>(signature),
  )
}

fn main() {
  io.save("cases.py", generator)  // A script starts in an empty folder.
  cases = exec.output("python3 cases.py", timeout: 5m).lines()
  var passed = 0
  for line in cases {
    [_kind, verdict, key, message, signature] =
      line.split(',').list() else fail error.other("can't read the case {line}")
    if passes(key, message, signature) != (verdict == "pass") {
      fail error.other("OpenSSL's verdict isn't ours: {line}")
    }

    if verdict == "pass" { passed += 1 }
  }

  // The 300 honest signatures pass, and so do 14 of the crafted ones.
  if cases.size != 1931 or passed != 314 {
    fail error.other("there were {cases.size} cases, and {passed} passed")
  }
}
