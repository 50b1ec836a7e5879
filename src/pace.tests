// When the requests reach a scripted device.
import client
import fake_net
import test_peers { Step, response_steps }
import time
import ./fake_flash { Flash }
import ./scripted_device { Mishap, read_from, steps_of }

with fake_net, Http = client.new_pool(quiet: true)

test "a request that's slow to arrive isn't followed too soon" {
  var flash = Flash { oldest: 1, size: 8 }
  first_ms = each(400, 1000)
  dials: List<fake_net.ConnectOutcome> = [:delay(first_ms), :delay(each(first_ms, 0))]
  outcome = read_from((_, after) => response_steps(0, 200, flash.serve(after)), dials)
  expect outcome.counts() == [1, 2, 3, 4, 5, 6, 7, 8] and outcome.pauses_ms()[0] >= 500
}

type DelayMs = Int where 0 <= it <= 3000

test "requests reach the device an interval apart, however long each takes and however it ends" (
  delays: List<DelayMs>,
  mishaps: List<Mishap?>,
) {
  var flash = Flash { oldest: 1, size: 8, page_size: 1 }
  dials = delays.map(ms => fake_net.ConnectOutcome.delay(ms))
  outcome = read_from((position, after) => {
    page = flash.serve(after)
    some(some(mishap)) = mishaps.get(position) else return response_steps(0, 200, page)
    steps_of(mishap, page)
  }, dials, 2s)

  expect outcome.requests.size >= 5 and outcome.pauses_ms().all(pause => pause >= 2000)
}

test "a device that asks for a wait gets it" {
  var flash = Flash { oldest: 1, size: 8 }
  lost_bytes = each(0, 9)
  busy = "HTTP/1.1 {each(429, 503)} Busy\r\nretry-after: 90\r\ncontent-length: {lost_bytes}\r\n\r\n"
  outcome = read_from((position, after) => {
    if position == 1 { return [test_peers.send(0, busy), Step { action: :close }] }
    response_steps(0, 200, flash.serve(after))
  })

  expect outcome.counts() == [1, 2, 3, 4, 5, 6, 7, 8] and outcome.pauses_ms()[1] >= 90_000
}

// Returns how long the device is left after it answers one request with this status and headers.
// The body is the page that was asked for, so a 200 isn't a failure.
fn pause_ms_after(status: Int, headers: Str, interval: Interval = 500ms) -> Int {
  var flash = Flash { oldest: 1, size: 8 }
  outcome = read_from((position, after) => {
    page = flash.serve(after)
    if position > 0 { return response_steps(0, 200, page) }
    head = "HTTP/1.1 {status} X\r\n{headers}connection: close\r\ncontent-length: {page.size}\r\n"
    [test_peers.send(0, "{head}\r\n{page}"), Step { action: :close }]
  }, interval: interval)

  expect outcome.counts() == [1, 2, 3, 4, 5, 6, 7, 8]
  outcome.pauses_ms()[0]
}

test "a device whose clock is wrong gets the five seconds that it asks for" {
  (status, day) = each((429, "Thu, 01 Jan 1970"), (503, "Tue, 01 Jan 2036"))
  headers = "Date: {day} 00:10:00 GMT\r\nRetry-After: {day} 00:10:05 GMT\r\n"
  expect 5000 <= pause_ms_after(status, headers) <= 7000
}

// HTTP's three ways to write a date.
type DateStyle = usual | two_digit_year | asctime

fn date_in(style: DateStyle, moment: Moment) -> Text {
  usual = time.format_http(moment)
  [_, day, month, year, clock, _] = usual.words().list() else panic("a date has six words")
  match style {
    :usual => usual
    :two_digit_year => "Sunday, {day}-{month}-{year[2..]} {clock} GMT"
    :asctime => "Sun {month} {day} {clock} {year}"
  }
}

type ClockSeconds = Int where -2_000_000_000 <= it <= 4_000_000_000  // from 1906 to 2096
type WaitSeconds = Int where -10 <= it <= 200_000

test "the device gets the wait that it asks for, up to a day, whatever its clock says" (
  clock: ClockSeconds,
  wait: WaitSeconds,
  date_style: DateStyle,
  wait_style: DateStyle?,
) {
  now = Moment.from_seconds(clock)
  until = now + Duration.from_seconds(wait)
  asked = if wait_style is some(style) { date_in(style, until) } else { "{max(wait, 0)}" }
  headers = "Date: {date_in(date_style, now)}\r\nRetry-After: {asked}\r\n"
  wait_ms = wait.clamp(0, 86_400) * 1000
  expect wait_ms <= pause_ms_after(each(200, 429, 500, 502, 503, 504), headers) <= wait_ms + 1100
}

test "with no readable Date, a date is measured by the technician's clock" {
  date = each("", "Date: soon\r\n")
  headers = "{date}Retry-After: {time.format_http(Clock.now() + 60s)}\r\n"
  expect 59_000 <= pause_ms_after(each(429, 503), headers) <= 61_000
}

test "the interval follows a wait, and a 429 that names none gets a second" {
  expect 7000 <= pause_ms_after(429, "Retry-After: 5\r\n", 2s) <= 7100
  headers = each("", "Retry-After: 0\r\n", "Retry-After: soon\r\n")
  expect 1000 <= pause_ms_after(429, headers, each(100ms, 500ms)) <= 1100
}
