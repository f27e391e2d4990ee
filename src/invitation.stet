// The code that the operator may require of anyone who signs up as a manager.
import settings
import sha256

const min_characters = 16

// Only the code's hash is kept, so nothing outside this module could log or show the code.
pub type JoinCode { hash: [u8; 32]? }

pub fn from_settings() -> JoinCode {
  // `settings.secret` takes an empty variable for one that isn't set, which would let anyone in.
  code = Env.get("JOIN_CODE") else return JoinCode { hash: none }
  if code.char_count() < min_characters {
    fail settings.invalid("JOIN_CODE", "needs at least {min_characters} characters")
  }

  JoinCode { hash: sha256.sha256(code.bytes) }
}

pub fn JoinCode.admits(self, given: List<u8>?) -> Bool {
  hash = @hash else return true
  given is some(code) and sha256.constant_time_eq(sha256.sha256(code), hash)
}
