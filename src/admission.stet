// Who may open an account.
import settings
import sha256

const min_code_characters = 16

// Only the code's SHA-256 is kept, so that no reply or log line can show the code.
pub type Admission = open | by_code([u8; 32])

// `settings.secret` would take an empty JOIN_CODE for an unset one, and so let everyone in.
pub fn Admission.from_settings() -> Admission {
  code = Env.get("JOIN_CODE") else return :open
  if code.char_count() < min_code_characters {
    fail settings.invalid("JOIN_CODE", "must have at least {min_code_characters} characters")
  }

  :by_code(sha256.sha256(code))
}

pub fn Admission.admits(self, sent_code: Str?) -> Bool {
  claim result
    == (self is :open or (sent_code is some(sent) and self == :by_code(sha256.sha256(sent))))

  :by_code(hash) = self else return true
  sent_code is some(sent) and sha256.constant_time_eq(sha256.sha256(sent), hash)
}
