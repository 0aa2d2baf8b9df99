// The code that signing up takes, if the operator has set one. Its text never leaves this module.
import settings { Secret }
import sha256
import system

pub type JoinCode { secret: Secret? }

pub fn JoinCode.from_settings() -> JoinCode {
  secret = settings.secret("JOIN_CODE")
  is_too_short = match secret {
    some(code) => system.raw_name_bytes(code.expose()).size < 16
    // To `settings`, an empty variable isn't set, and that would open sign-up.
    none => Env.get_hidden("JOIN_CODE") is not none
  }

  if is_too_short {
    fail settings.invalid("JOIN_CODE", "must have at least 16 bytes")
  }

  JoinCode { secret }
}

pub fn JoinCode.admits(self, given: Text?) -> Bool {
  claim result
    == if @secret is some(secret) { given is some(code) and code.bytes == secret.expose().bytes }

  secret = @secret else return true
  given is some(code) and sha256.constant_time_eq(code, secret.expose())
}
