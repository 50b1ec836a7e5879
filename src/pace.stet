// Keeps to the device's rate limit, and to the waits that it asks for.
import rate_limit
import time
import web

// An HTTP client's own `max_rate` won't do, as it reads a Retry-After by the technician's clock.
pub shared port Turns = rate_limit.Limiter

pub fn one_turn_in(interval: Duration) -> rate_limit.Limiter {
  claim before rate_limit.Limiter.new(limit, _) { limit.n == 1 and limit.per == interval }

  rate_limit.Limiter.new(rate_limit.WindowLimit { n: 1, per: interval })
}

// Returns the wait that a reply's Retry-After asks for, up to a day. The device's clock may be
// wrong, so a date is measured from the reply's own Date, if that can be read.
pub fn wait_asked_by(sent: web.SendResult) -> Duration {
  claim result <= 24h

  :response(reply) = sent else return 0s
  asked = reply.header("retry-after") else return 0s

  // If Date's year has two digits, it's in the century that's asked for.
  near = time.parse_http(asked, reply.received_at) else reply.received_at
  now = time.parse_http(reply.header("date") else "", near) else reply.received_at
  time.parse_retry_after(asked, now, 24h) else 0s
}

// Gives no turn until `wait` has passed.
pub fn hold_off(wait: Duration) {
  claim Turns.pause(wait) called

  if wait > 10s {
    Log.line("flashpager: the device has asked for a wait of {wait}")
  }

  Turns.pause(wait)
}

// Returns whether the turn came.
pub fn wait_for_turn() -> Bool {
  claim if result { rate_limit.wait_for_turn returned _ }

  rate_limit.wait_for_turn(Turns) catch _ { return false }
  true
}
