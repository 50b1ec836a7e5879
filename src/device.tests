// How requests to a scripted device are tried again, and their connections closed.
import client
import fake_net
import tasks
import test_peers { Step, response_steps, with_peers }
import ./archive { Archive }
import ./fake_flash { Flash }
import ./pace { Turns }
import ./scripted_device { Mishap, Small, read_from, steps_of }

with fake_net, Http = client.new_pool(quiet: true)

test "a request that fails is tried again, and no sooner than the rate allows" {
  var flash = Flash { oldest: 1, size: 8 }
  failure = each(
    response_steps(0, 500, ""),
    response_steps(0, 503, ""),
    [Step { action: :reset }],
    [Step { action: :close }],
    [
      test_peers.send(0, "HTTP/1.1 200 OK\r\ncontent-length: 90\r\n\r\n\{"),
      Step { action: :close },
    ],
    List<Step>(),
  )
  first_failure = each(1, 2)
  outcome = read_from((position, after) => {
    if position - first_failure is 0 | 1 { return copy failure }
    response_steps(0, 200, flash.serve(after))
  })

  expect outcome.counts() == [1, 2, 3, 4, 5, 6, 7, 8] and outcome.requests.size == 5
  expect outcome.pauses_ms().all(pause => pause >= 500)
}

test "a device that hangs up without a reply isn't asked again at once" {
  var flash = Flash { oldest: 1, size: 8 }
  outcome = read_from((position, after) => {
    if position == 1 { return [Step { action: each(:close, :reset) }] }
    page = flash.serve(after)
    [test_peers.send(0, "HTTP/1.1 200 OK\r\ncontent-length: {page.size}\r\n\r\n{page}")]
  })

  expect outcome.counts() == [1, 2, 3, 4, 5, 6, 7, 8]
  expect outcome.pauses_ms().all(pause => pause >= 500)
}

test "a long log is read from a device that fails every other request" {
  var flash = Flash { oldest: 1, size: 400 }
  outcome = read_from((position, after) => {
    if position % 2 == 1 { return response_steps(0, 500, "") }
    response_steps(0, 200, flash.serve(after))
  }, interval: 100ms)

  expect outcome.archive?.records.size == 400
}

test "a long log is read whole, however the first four tries of each page fail" (
  mishaps: List<Mishap>,
) {
  failures = mishaps.first_items(4)
  var flash = Flash { oldest: 1, size: 60, page_size: 1 }
  outcome = read_from((position, after) => {
    page = flash.serve(after)
    mishap = failures.get(position % (failures.size + 1)) else return response_steps(0, 200, page)
    steps_of(mishap, page)
  }, interval: 100ms)

  expect outcome.archive?.records.size == 60
  expect outcome.requests.size == 61 * (failures.size + 1)
}

test "a device that keeps failing is tried five times, and gives no archive" {
  var flash = Flash { oldest: 1, size: 8 }
  good_pages = each(1, 2)
  outcome = read_from((position, after) => {
    if position < good_pages {
      response_steps(0, 200, flash.serve(after))
    } else {
      response_steps(0, 503, "")
    }
  })

  expect outcome.archive is none and outcome.requests.size == good_pages + 5
}

type PauseMs = Int where 1 <= it <= 30_000

table Status | code: Int {
  ok         | 200
  missing    | 404
  busy       | 429
  down       | 503
}

// Reads a log with a slow disk, and then waits, as for the next read or for the desk.
fn read_slowly(interval: Interval, save_time: Duration) {
  with Turns = pace.one_turn_in(interval) {
    device = at("http://device:80", interval)
    _ = device.read_log(Archive.new(), (_, _) => _ = tasks.sleep(save_time)) catch _ {}
    _ = tasks.sleep(1m)
  }
}

test "no connection is left idle for over two seconds, whatever the run is waiting for" (
  interval_ms: PauseMs,
  save_ms: PauseMs,
  replies: List<(Status, Small?)>,
) {
  var flash = Flash { oldest: 1, size: 8 }, position = 0, answered_at_ms = Map<Text, Int>()
  run = with_peers(
    1h,
    [test_peers.Server { port: 80 }],
    [],
    (event, received) => {
      if answered_at_ms.swap_remove(event.peer) is some(ms) { expect event.at_ms - ms <= 2000 }
      message = test_peers.read_http_message(edit received) else return []
      page = flash.serve(message.split(' ').get(1)?.strip_prefix("/log?after=")?.to_int())
      (status, wait) = replies.get(position) else (Status.ok, none)
      position += 1

      // This device never closes a connection itself.
      answered_at_ms[event.peer] = event.at_ms
      headers = "retry-after: {wait else 0}\r\ncontent-length: {page.size}\r\n"
      [test_peers.send(0, "HTTP/1.1 {status.code} X\r\n{headers}\r\n{page}")]
    },
    () => read_slowly(Duration.from_ms(interval_ms), Duration.from_ms(save_ms)),
  )

  expect run.result is not none and position > 0 and answered_at_ms.is_empty()
}
