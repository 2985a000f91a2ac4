// The code that's needed to join, if whoever runs the service has set one.
import error
import settings
import sha256
import server/account
import server/http { Request }
import server/members
import server/rate

// Only its hash is kept, so the code itself can't reach a reply, the log or the store.
pub type JoinCode { hash: [u8; 32]? }

pub fn from_settings() -> JoinCode {
  // `settings` takes an empty variable for an unset one, which would let anyone join.
  if not Env.names().has("JOIN_CODE") { return JoinCode { hash: none } }

  if settings.secret("JOIN_CODE")?.expose().exact_bytes() is some(code) and code.size >= 16 {
    return JoinCode { hash: sha256.sha256(code) }
  }

  fail settings.invalid("JOIN_CODE", "must have at least 16 bytes")
}

const hourly_joins = members.Options {}.max_hourly_sign_ups_per_ip
const guesses = rate.Rate { name: "join codes", n: hourly_joins, per: 1h, burst: hourly_joins }

// Fails unless the request has the code, or none is set.
pub fn JoinCode.admit(self, request: Request) {
  hash = @hash else return
  is_right = has_code(request, hash)

  // Every guess is charged, so that past the limit a right one looks like a wrong one.
  source = "{request.source()}"
  receipt = rate.try_charge(guesses, source, 1) else fail rate.over_limit_error(guesses, source)
  if not is_right {
    rate.commit(take receipt)
    fail error.forbidden("the join code is wrong or missing", code: "wrong_code")
  }

  rate.refund(guesses, take receipt)
}

// A code that's missing, or can't be read as text, is a wrong one.
fn has_code(request: Request, hash: [u8; 32]) -> Bool {
  sent = account.text_in(request, "code") catch error.Error { status: 400, .. } { return false }
  sha256.constant_time_eq(sha256.sha256(sent), hash)
}
