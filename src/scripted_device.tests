// Reads the log of a device whose replies a test scripts, over simulated sockets.
import client
import fake_net
import test_peers { Step, response_steps, with_peers }
import ./archive { Archive }
import ./device
import ./fake_flash { Flash }
import ./pace { Interval, Turns }
import ./report

with fake_net, Http = client.new_pool(quiet: true)

pub data Request { at_ms: Int, path: Text }

// What the read asked to have saved after a page.
pub data Save { records: Int, is_finished: Bool }
pub data Outcome { archive: Archive?, requests: List<Request>, saves: List<Save> }

pub fn Outcome.counts(self) -> List<Int>? {
  @archive.map(archive => archive.records.map(record => record.sequence))
}

pub fn Outcome.paths(self) -> List<Text> { @requests.map(request => request.path) }

pub fn Outcome.pauses_ms(self) -> List<Int> {
  List.filled_by(@requests.size - 1, i => @requests[i + 1].at_ms - @requests[i].at_ms)
}

// What the desk would get.
pub fn Outcome.lines(self) -> Text? { @archive.map(report.archive_lines) }

fn archive_and_saves(interval: Interval, saved: Archive) -> (Archive?, List<Save>) {
  var saves = List<Save>()
  whole: Archive? = with Turns = pace.one_turn_in(interval) {
    device.at("http://device:80", interval).read_log(saved, (archive, is_finished) => {
      saves.push(Save { records: archive.records.size, is_finished })
    }) catch _ {
      none
    }
  }

  (whole, saves)
}

// Reads the log of a device that allows a request in each `interval`. `answer` gets each request's
// position and its cursor. `dials` says how each attempt to connect goes, and its last one repeats.
pub fn read_from(
  answer: fn(Int, Int?) -> List<Step>,
  dials: [fake_net.ConnectOutcome] = [],
  interval: Interval = 500ms,
  saved: Archive = Archive.new(),
) -> Outcome {
  var requests = List<Request>()
  run = with_peers(
    26h,
    [test_peers.Server { port: 80, dials }],
    [],
    (event, received) => {
      message = test_peers.read_http_message(edit received) else return []
      path = message.split(' ').get(1) else panic("a request has a path")
      requests.push(Request { at_ms: event.at_ms, path })
      answer(requests.size - 1, path.strip_prefix("/log?after=")?.to_int())
    },
    () => archive_and_saves(interval, saved),
  )

  (archive, saves) = run.result else panic("paging ends")
  Outcome { archive, requests, saves }
}

pub fn read_flash(edit flash: Flash, saved: Archive = Archive.new()) -> Outcome {
  read_from((_, after) => response_steps(20, 200, flash.serve(after)), saved: saved)
}

// A count that a test draws.
pub type Small = Int where 1 <= it <= 12

pub type Percent = Int where 0 <= it < 100
pub type Framing = with_length | chunked | until_close

// The ways that a try can fail which NOTES.md says are tried again.
pub type Mishap = busy | broken | bad_gateway | down | late | silent | reset | cut(Framing, Percent)

pub fn steps_of(mishap: Mishap, page: Str) -> List<Step> {
  match mishap {
    :busy => response_steps(0, 429, "")
    :broken => response_steps(0, 500, "")
    :bad_gateway => response_steps(0, 502, "")
    :down => response_steps(0, 503, "")
    :late => response_steps(0, 504, "")
    :silent => []
    :reset => [Step { action: :reset }]
    :cut(framing, percent) => {
      reply = "HTTP/1.1 200 OK\r\n" + match framing {
        :with_length => "content-length: {page.size}\r\n\r\n{page}"
        :chunked => "transfer-encoding: chunked\r\n\r\n{page.size.hex(1)}\r\n{page}"
        :until_close => "\r\n{page}"
      }

      [test_peers.send(0, reply[..reply.size * percent / 100]), Step { action: :close }]
    }
  }
}
