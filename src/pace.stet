// Keeps to the device's rate limit, and to the waits that it asks for.
import rate_limit
import tasks
import time
import web

// The time between two requests. The longest is the rate limiter's own limit, a year.
pub type Interval = Duration where 0s < it <= 366 * 24h, "must be above 0 and at most a year"

// An HTTP client's own `max_rate` won't do, as it reads a Retry-After by the technician's clock.
pub shared port Turns = rate_limit.Limiter

pub fn one_turn_in(interval: Duration) -> rate_limit.Limiter {
  claim before rate_limit.Limiter.new(limit, _) { limit.n == 1 and limit.per == interval }

  rate_limit.Limiter.new(rate_limit.WindowLimit { n: 1, per: interval })
}

// Waits until the device may be asked, and returns false if that wait was cut short.
pub fn wait_before_request(interval: Interval) -> Bool {
  // Turns count from when a request starts, but a slow one reaches the device later, so it rests
  // too. So does the first request, in case another run has only just ended.
  wait_for_turn() and rest(interval)
}

// Puts off the next request for as long as this reply calls for.
pub fn hold_off_after(sent: web.SendResult, interval: Interval) {
  // A 429 gets at least a second, counting the rest that follows.
  least = if sent.status() == 429 { max(1s - interval, 0s) } else { 0s }
  hold_off(max(wait_asked_by(sent), least))
}

// Returns the wait that a reply's Retry-After asks for, up to a day. The device's clock may be
// wrong, so a date is measured from the reply's own Date, if that can be read.
pub fn wait_asked_by(sent: web.SendResult) -> Duration {
  claim result <= 24h

  :response(reply) = sent else return 0s
  asked = reply.header("retry-after") else return 0s

  // If Date's year has two digits, it's in the century that's asked for.
  near = time.parse_http(asked, reply.received_at) else reply.received_at
  now = time.parse_http(reply.header("date") else "", near) else reply.received_at
  time.parse_retry_after(asked, now, 24h) else 0s
}

// Gives no turn until `wait` has passed.
fn hold_off(wait: Duration) {
  claim Turns.pause(wait) called

  if wait > 10s {
    Log.line("flashpager: the device has asked for a wait of {wait}")
  }

  Turns.pause(wait)
}

// Returns whether the turn came.
fn wait_for_turn() -> Bool {
  claim if result { rate_limit.wait_for_turn returned _ }

  rate_limit.wait_for_turn(Turns) catch _ { return false }
  true
}

// Returns whether it waited for the whole time. A claim can't name `tasks.sleep` itself.
fn rest(time: Duration) -> Bool { tasks.sleep(time) is :woke }
