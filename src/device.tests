// These tests page a scripted device over simulated sockets.
import client
import fake_net
import json
import tasks
import test_peers { Step, response_steps, with_peers }
import time
import ./archive { Archive, Gap, Record }
import ./fake_flash { Flash, damaged_page, event_of }
import ./pace { Turns }
import ./sample_archives { archive_of_counts }
import ./scripted_device { Framing, Mishap, Outcome, Save, Small, read_flash, read_from, steps_of }

with fake_net, Http = client.new_pool(quiet: true)

test "a device that rolls over and overwrites records between requests" {
  var flash = Flash { oldest: 65_528, size: 14, page_size: 3, overlap: 1, writes: [0, 0, 10] }
  outcome = read_flash(edit flash)
  expect outcome.paths() == ["/log", "/log", "/log?after=65530", "/log?after=65533", "/log?after=4"]
  expect outcome.counts() == [
    65_528, 65_529, 65_530, 65_531, 65_532, 65_533, 65_538, 65_539, 65_540, 65_541, 65_542, 65_543,
  ]
  expect outcome.archive?.gaps() == [Gap { first: 65_534, last: 65_537, size: 4 }]
}

test "a log that grows faster than it's read is read to where it first ended" {
  var flash = Flash { oldest: 65_533, size: 5, room: 900, page_size: 2, writes: [50, 50, 50, 50] }
  outcome = read_flash(edit flash)
  expect outcome.counts() == [65_533, 65_534, 65_535, 65_536, 65_537, 65_538]
  expect outcome.archive?.gaps() == []
}

test "a log that fills up as it's read only loses what didn't fit" {
  var flash = Flash { oldest: 0, size: 6, room: 10, page_size: 2, writes: [13] }
  outcome = read_flash(edit flash)
  expect outcome.counts() == [0, 1, 3, 4, 5, 6]
  expect outcome.archive?.gaps() == [Gap { first: 2, last: 2, size: 1 }]
}

test "an empty log takes one request" {
  var flash = Flash { oldest: 0, size: 0 }
  outcome = read_flash(edit flash)
  expect outcome.counts() == [] and outcome.requests.size == 1
}

type Burst = few(Small) | idle | flood(Small)

// A flood comes close to the longest jump that can be followed.
table record_count(burst: Burst) -> Int {
  :few(n)   => n
  :idle     => 0
  :flood(n) => 32_768 - n
}

// Reads the log, and checks the outcome against the device's own counts.
fn expect_true_read(edit flash: Flash) {
  oldest = flash.oldest
  newest = flash.oldest + flash.size - 1 + (flash.writes_in_page.first() else 0)
  outcome = read_flash(edit flash)
  expect outcome.pauses_ms().all(pause => pause >= 500)
  if flash.has_outrun_reader {
    expect outcome.archive is none
    return
  }

  served = Set.of(flash.served).keys().sorted()
  whole_laps = oldest - oldest % 65_536
  expect outcome.archive?.records
    == served.map(count => Record { sequence: count - whole_laps, event: event_of(count) })
  expect served[0] == oldest and served[served.size - 1] >= newest
}

test "the archive has just what the device served" (
  laps: u8,
  before_rollover: Small,
  pages: Small,
  page_size: Small,
  overlap: Small,
  bursts: List<Burst>,
) {
  oldest = (Int(laps) + 1) * 65_536 - before_rollover
  size = pages * page_size + 1
  writes = bursts.map(record_count)
  var flash = Flash { oldest, size, page_size, overlap: overlap - 1, writes }
  expect_true_read(edit flash)
  expect not flash.has_outrun_reader
}

test "a log that grows is read truly, and only refused if 16 bits can't follow it" (
  before_rollover: Small,
  size: Small,
  room: List<Burst>,
  page_size: Small,
  overlap: Small,
  bursts: List<Burst>,
  bursts_in_page: List<Burst>,
) {
  // A flood in the first page is part of what has to be read, so it takes larger pages.
  scale = if bursts_in_page is [:flood(_), ..] { 1000 } else { 1 }
  var flash = Flash {
    oldest: 65_536 - before_rollover,
    size,
    room: min(room.sum(record_count), 65_536 - size),
    page_size: page_size * scale,
    overlap: overlap - 1,
    writes: bursts.map(record_count),
    writes_in_page: bursts_in_page.map(record_count),
  }

  expect_true_read(edit flash)
}

test "a device that has given the cursor's number to a newer record gives no archive" {
  var flash = Flash {
    oldest: 65_535,
    size: 4,
    room: 32_767,
    page_size: 1,
    writes: [32_767, 32_767],
  }

  expect read_flash(edit flash).archive is none
}

// With 4 writes, the first page of this log looks just like the only page of a log of 4 records.
test "a log near a whole lap, whose first page is overwritten as it's served, gives no archive" {
  spare = each(0, 3)
  var flash = Flash {
    oldest: 65_530,
    size: 65_536 - spare,
    overlap: each(0, 1),
    writes_in_page: [spare + each(1, 3, 4, 5, 12, 32_768 - spare), each(0, 3)],
  }

  expect read_flash(edit flash).archive is none
}

test "a log near a whole lap is read whole, if no number is used again while it's in a page" {
  var flash = Flash { oldest: 65_530, size: 65_533, page_size: 8000, writes_in_page: [3, 7000] }
  expect_true_read(edit flash)
  expect not flash.has_outrun_reader
}

test "a log near a whole lap is read truly or refused, whenever it's written to" (
  spare: Burst,
  page_size: Small,
  bursts: List<Burst>,
  bursts_in_page: List<Burst>,
) {
  var flash = Flash {
    oldest: 65_530,
    size: 65_536 - record_count(spare),
    page_size: page_size * 1000,
    writes: bursts.map(record_count),
    writes_in_page: bursts_in_page.map(record_count),
  }

  expect_true_read(edit flash)
}

test "a log whose first page hides a lap gives no archive, however busy it is afterward" (
  spare: Small,
  page_size: Small,
  overlap: Small,
  first_burst: Small,
  bursts: List<Burst>,
  bursts_in_page: List<Burst>,
) {
  var flash = Flash {
    oldest: 65_530,
    size: 65_537 - spare,
    page_size,
    overlap: overlap - 1,
    writes: bursts.map(record_count),
    writes_in_page: [spare - 1 + first_burst] + bursts_in_page.map(record_count),
  }

  expect read_flash(edit flash).archive is none
}

test "a short log whose first two pages are those of an outrun lap is read" {
  var whole = Flash { oldest: 0, size: 65_536, writes_in_page: [4, 4] }
  var short = Flash { oldest: 0, size: 4, writes: [4] }
  for _ in 0..2 { expect whole.serve(none) == short.serve(none) }

  short = Flash { oldest: 0, size: 4, writes: [4] }
  outcome = read_flash(edit short)
  expect outcome.paths() == ["/log", "/log", "/log?after=2"]
  expect outcome.counts() == [0, 1, 2, 3, 4, 5, 6, 7]
}

test "a whole lap that's outrun in each of its first two pages gives no archive" {
  page_size = each(1, 4)
  var flash = Flash { oldest: 0, size: 65_536, page_size, writes_in_page: [page_size, page_size] }
  expect read_flash(edit flash).archive is none
}

test "a request that fails is tried again, and no sooner than the rate allows" {
  var flash = Flash { oldest: 1, size: 8 }
  failure = each(
    response_steps(0, 500, ""),
    response_steps(0, 503, ""),
    [Step { action: :reset }],
    [Step { action: :close }],
    [
      test_peers.send(0, "HTTP/1.1 200 OK\r\ncontent-length: 90\r\n\r\n\{"),
      Step { action: :close },
    ],
    List<Step>(),
  )
  first_failure = each(1, 2)
  outcome = read_from((position, after) => {
    if position - first_failure is 0 | 1 { return copy failure }
    response_steps(0, 200, flash.serve(after))
  })

  expect outcome.counts() == [1, 2, 3, 4, 5, 6, 7, 8] and outcome.requests.size == 5
  expect outcome.pauses_ms().all(pause => pause >= 500)
}

test "a device that hangs up without a reply isn't asked again at once" {
  var flash = Flash { oldest: 1, size: 8 }
  outcome = read_from((position, after) => {
    if position == 1 { return [Step { action: each(:close, :reset) }] }
    page = flash.serve(after)
    [test_peers.send(0, "HTTP/1.1 200 OK\r\ncontent-length: {page.size}\r\n\r\n{page}")]
  })

  expect outcome.counts() == [1, 2, 3, 4, 5, 6, 7, 8]
  expect outcome.pauses_ms().all(pause => pause >= 500)
}

test "a request that's slow to arrive isn't followed too soon" {
  var flash = Flash { oldest: 1, size: 8 }
  first_ms = each(400, 1000)
  dials: List<fake_net.ConnectOutcome> = [:delay(first_ms), :delay(each(first_ms, 0))]
  outcome = read_from((_, after) => response_steps(0, 200, flash.serve(after)), dials)
  expect outcome.counts() == [1, 2, 3, 4, 5, 6, 7, 8] and outcome.pauses_ms()[0] >= 500
}

type DelayMs = Int where 0 <= it <= 3000

test "requests reach the device an interval apart, however long each takes and however it ends" (
  delays: List<DelayMs>,
  mishaps: List<Mishap?>,
) {
  var flash = Flash { oldest: 1, size: 8, page_size: 1 }
  dials = delays.map(ms => fake_net.ConnectOutcome.delay(ms))
  outcome = read_from((position, after) => {
    page = flash.serve(after)
    some(some(mishap)) = mishaps.get(position) else return response_steps(0, 200, page)
    steps_of(mishap, page)
  }, dials, 2s)

  expect outcome.requests.size >= 5 and outcome.pauses_ms().all(pause => pause >= 2000)
}

test "a page with no length is read to the close, and refused if it's cut short" {
  var flash = Flash { oldest: 1, size: 2 }
  page = flash.serve(none)
  lost_bytes = each(0, 1)
  reply = "HTTP/1.0 200 OK\r\n\r\n{page[..page.size - lost_bytes]}"
  outcome = read_from((_, _) => [test_peers.send(0, reply), Step { action: :close }])
  expect if lost_bytes == 0 { outcome.counts() == [1, 2] } else { outcome.archive is none }
}

test "a page with no length is tried again if its connection closes early" {
  var flash = Flash { oldest: 1, size: 8 }
  outcome = read_from((position, after) => {
    page = flash.serve(after)
    sent = if position == 1 { page.size / 2 } else { page.size }
    [test_peers.send(0, "HTTP/1.0 200 OK\r\n\r\n{page[..sent]}"), Step { action: :close }]
  })

  expect outcome.counts() == [1, 2, 3, 4, 5, 6, 7, 8] and outcome.requests.size == 4
}

test "a long log is read from a device that fails every other request" {
  var flash = Flash { oldest: 1, size: 400 }
  outcome = read_from((position, after) => {
    if position % 2 == 1 { return response_steps(0, 500, "") }
    response_steps(0, 200, flash.serve(after))
  }, interval: 100ms)

  expect outcome.archive?.records.size == 400
}

test "a long log is read whole, however the first four tries of each page fail" (
  mishaps: List<Mishap>,
) {
  failures = mishaps.first_items(4)
  var flash = Flash { oldest: 1, size: 60, page_size: 1 }
  outcome = read_from((position, after) => {
    page = flash.serve(after)
    mishap = failures.get(position % (failures.size + 1)) else return response_steps(0, 200, page)
    steps_of(mishap, page)
  }, interval: 100ms)

  expect outcome.archive?.records.size == 60
  expect outcome.requests.size == 61 * (failures.size + 1)
}

test "a device that asks for a wait gets it" {
  var flash = Flash { oldest: 1, size: 8 }
  lost_bytes = each(0, 9)
  busy = "HTTP/1.1 {each(429, 503)} Busy\r\nretry-after: 90\r\ncontent-length: {lost_bytes}\r\n\r\n"
  outcome = read_from((position, after) => {
    if position == 1 { return [test_peers.send(0, busy), Step { action: :close }] }
    response_steps(0, 200, flash.serve(after))
  })

  expect outcome.counts() == [1, 2, 3, 4, 5, 6, 7, 8] and outcome.pauses_ms()[1] >= 90_000
}

test "a device that keeps failing is tried five times, and gives no archive" {
  var flash = Flash { oldest: 1, size: 8 }
  good_pages = each(1, 2)
  outcome = read_from((position, after) => {
    if position < good_pages {
      response_steps(0, 200, flash.serve(after))
    } else {
      response_steps(0, 503, "")
    }
  })

  expect outcome.archive is none and outcome.requests.size == good_pages + 5
}

test "a device that ignores the cursor isn't paged forever" {
  var flash = Flash { oldest: 1, size: 8 }
  outcome = read_from((_, _) => response_steps(0, 200, flash.serve(none)))
  expect outcome.archive is none and outcome.requests.size == 3
}

test "a reply that isn't a page gives no archive" {
  body = each(
    "<html>",
    "\{\}",
    `{"error":"the flash is busy","records":[]}`,
    `{"newest":1,"records":[{"seq":65536,"event":"a"}]}`,
    `{"newest":-1,"records":[{"seq":1,"event":"a"}]}`,
    `{"newest":1,"records":[{"seq":1}]}`,
  )
  expect read_from((_, _) => response_steps(0, 200, body)).archive is none
}

test "a page that lacks any one of its fields gives no archive" {
  size = each(0, 1, 9)
  name = each("newest", "records", "seq", "event")
  spoiled_position = each(0..4)
  var flash = Flash { oldest: 1, size }, was_spoiled = false
  outcome = read_from((position, after) => {
    page = flash.serve(after)
    if position != spoiled_position { return response_steps(0, 200, page) }
    spoiled = page.replace("\"{name}\":", `"other":`)
    was_spoiled = spoiled != page
    response_steps(0, 200, spoiled)
  })

  expect (outcome.archive is none) == was_spoiled
}

test "a NUL is kept, and half a surrogate pair is replaced" {
  body = `{"newest":1,"records":[{"seq":1,"event":"a\u0000\ud800","level":"warn"}]}`
  expect read_from((_, _) => response_steps(0, 200, body)).lines()
    == `{"sequence":1,"event":"a\u0000` + "\u{fffd}" + `","fields":{"level":"warn"}}` + "\n"
}

// Reads a log of one page.
fn read_only_page(page: [u8], framing: Framing = :with_length) -> Outcome {
  body = match framing {
    :with_length => concat(["content-length: {page.size}\r\n\r\n", page])
    :chunked =>
      concat(["transfer-encoding: chunked\r\n\r\n{page.size.hex(1)}\r\n", page, "\r\n0\r\n\r\n"])
    :until_close => concat(["\r\n", page])
  }

  reply = concat(["HTTP/1.1 200 OK\r\nconnection: close\r\n", body])
  read_from((_, _) => [Step { action: :send(copy reply) }, Step { action: :close }])
}

test "a damaged page with no length isn't taken for one that was cut short" {
  outcome = read_only_page(damaged_page(), :until_close)
  expect outcome.archive?.records.map(record => record.event)
    == ["boot", "volt\u{fffd}\u{fffd}", "caf\u{fffd}"]
  expect outcome.paths() == ["/log", "/log"]
}

// The ways that text can be damaged, and how many U+FFFD each becomes (Unicode, section 3.9).
table Damage       | bytes: [u8]              | marks: Int {
  erased_byte      | [0xff]                   | 1
  stray_tail       | [0x80]                   | 1
  one_of_two       | [0xc3]                   | 1
  two_of_three     | [0xe2, 0x82]             | 1
  three_of_four    | [0xf0, 0x9f, 0x98]       | 1
  overlong_quote   | [0xc0, 0xa2]             | 2
  raw_surrogate    | [0xed, 0xa0, 0x80]       | 3
  past_the_last    | [0xf4, 0x90, 0x80, 0x80] | 4
  high_half_escape | `\ud83d`                 | 1
  low_half_escape  | `\ude00`                 | 1
}

// A text in which each stretch that's whole may be followed by some damage.
type DamagedText = List<(Text, Damage?)>

// Returns the JSON string that the device sends. A dot keeps two pieces of damage from joining up.
fn as_served(text: DamagedText) -> List<u8> {
  var served: List<u8> = ['"']
  for (whole, damage) in text {
    quoted = json.quote(".{whole}")
    served.extend(quoted[1..quoted.size - 1])
    if damage is some(kind) { served.extend(kind.bytes) }
  }

  served + ['"']
}

fn as_mended(text: DamagedText) -> Text {
  text.map(((whole, damage)) => ".{whole}" + "\u{fffd}".repeat(damage?.marks else 0)).join("")
}

test "damage in an event becomes U+FFFD, and the rest is kept, however the page is framed" (
  event: DamagedText,
  framing: Framing,
) {
  page = concat([`{"newest":1,"records":[{"seq":1,"event":`, as_served(event), `}]}`])
  outcome = read_only_page(page, framing)
  expect outcome.archive?.records == [Record { sequence: 1, event: as_mended(event) }]
  expect outcome.requests.size == 2
}

test "damage outside a page's texts gives no archive" {
  page = `{"newest":1,"records":[{"seq":1,"event":""}]}`
  at = each(0..=page.size)
  outcome = read_only_page(concat([page[..at], [0xff], page[at..]]), each(Framing.all))
  expect (outcome.archive is not none) == page[..at].ends_with(`"event":"`)
}

// The page of a log whose one record has these members after its number and its event.
fn page_with(members: [u8]) -> List<u8> {
  concat([`{"newest":1,"uptime":9,"records":[{"seq":1,"event":"a",`, members, `}]}`])
}

fn line_with(members: Str) -> Text { `{"sequence":1,"event":"a","fields":{` + members + "\}\}\n" }

type Samples = List<(Text, json.Sample)>

fn fields_of(samples: Samples) -> json.Tree {
  var fields = json.Sample.object(samples).tree()
  for name in ["seq", "event"] { _ = fields.remove(name) }
  fields
}

// Reads a record that's served with `first` on lines of their own, and again with `second` sorted.
fn read_twice(first: json.Tree, second: json.Tree) -> Outcome {
  read_from((position, _) => {
    var record = if position == 0 { copy first } else { copy second }
    expect record.put("seq", json.from_int(1)) and record.put("event", json.from_text("a"))
    if position > 0 { record.sort() }
    page = `{"newest":1,"records":[` + record.json() + `]}`
    response_steps(0, 200, if position == 0 { json.pretty(page) } else { page })
  })
}

test "any fields reach the record's one line, however they're spaced and ordered" (
  samples: Samples,
) {
  fields = fields_of(samples)
  lines = read_twice(fields, fields).lines() else panic("the log is read")
  expect lines.count("\n") == 1
  if fields.json() == `{}` {
    expect lines == `{"sequence":1,"event":"a"}` + "\n"
  } else {
    expect json.equals(lines, `{"sequence":1,"event":"a","fields":` + fields.json() + `}`)
  }
}

test "a repeat is refused just if one of its fields has changed" (
  samples: Samples,
  first: json.Sample,
  second: json.Sample,
) {
  outcome = read_twice(fields_of(samples + [("x", first)]), fields_of(samples + [("x", second)]))
  expect (outcome.archive is not none) == json.equals(first.tree().json(), second.tree().json())
}

test "a value that many readers would change or refuse is passed on as it's written" {
  value = match each(0..4) {
    0 => "[123456789012345678901234567890,0.12345678901234567890123,1e400,1.0,2.50,-0]"
    1 => `"1799331738123456789"`
    2 => `{"b":2,"b":1}`
    else => {
      depth = each(101, 20_000)
      "[".repeat(depth) + "]".repeat(depth)
    }
  }

  outcome = read_only_page(page_with(`"x":` + value), each(Framing.all))
  expect outcome.lines() == line_with(`"x":` + value)
}

test "damage in a field's name or value becomes U+FFFD, and the rest is kept" (
  text: DamagedText,
  framing: Framing,
) {
  served = as_served(text)
  mended = json.quote(as_mended(text))
  members = concat([served, `:[`, served, `,{`, served, `:`, served, `}]`])
  expect read_only_page(page_with(members), framing).lines()
    == line_with("{mended}:[{mended},\{{mended}:{mended}\}]")
}

test "two fields whose names are alike once they're mended are both kept" {
  members = concat([`"v`, each(Damage.all).bytes, `":2,"v`, [0xfe], `":1`])
  lines = read_only_page(page_with(members), each(Framing.all)).lines() else panic("it's read")
  expect lines.contains("\u{fffd}\":2") and lines.contains("\"v\u{fffd}\":1")
}

type ControlByte = u8 where it <= 0x1f

// Quotes and backslashes have cases of their own, as they decide where a text ends.
type Piece = whole(Text) | quote | backslash | control(ControlByte)

// Returns the text, and a JSON string for it whose control bytes are raw.
fn with_raw_controls(pieces: [Piece]) -> (Text, Text) {
  var text = "", served = ""
  for piece in pieces {
    meant = match piece {
      :whole(whole) => copy whole
      :quote => "\""
      :backslash => "\\"
      :control(byte) => "{Char(byte)}"
    }

    quoted = json.quote(meant)
    text.add(meant)
    served.add(if piece is :control(_) { meant[..] } else { quoted[1..quoted.size - 1] })
  }

  (text, "\"{served}\"")
}

// A page with line breaks and tabs between its values, which has `quoted` as every kind of text.
fn page_of_texts(quoted: Str) -> Text {
  "\{\"newest\":2,\r\n\t\"records\":[\{\"seq\":1,\"event\":{quoted},\n"
    + "\"x\":\{{quoted}:\t[{quoted}]\}\},\n\{\"seq\":2,\"event\":\"later\"\}]\}\n"
}

test "a raw control byte in any text is read just as its escape is" (
  pieces: List<Piece>,
  framing: Framing,
) {
  (text, served) = with_raw_controls(pieces)
  outcome = read_only_page(page_of_texts(served), framing)
  expect outcome.archive?.records.map(record => record.event) == [text, "later"]
  escaped = read_only_page(page_of_texts(json.quote(text)), framing)
  expect outcome.archive == escaped.archive and outcome.paths() == escaped.paths()
}

test "a control byte in an escape or between values gives no archive, unless it's spacing" {
  byte = each(0..0x20)
  (before, after, is_allowed) = each(
    (`"event":"a\`, `n"`, false),
    (`"event":"a\`, `"`, false),
    (`"event":"a\u`, `0041"`, false),
    (`"event":"a\u004`, `1"`, false),
    (`"event":"a\\`, `"`, true),
    (`"event":"a\"`, `"`, true),
    (`"event":"a","x":1`, `2`, false),
    (`"event":"a\\"`, "", byte is 9 | 10 | 13),
    (`"event":`, `"a"`, byte is 9 | 10 | 13),
  )
  page = concat([`{"newest":1,"records":[{"seq":1,`, before, [u8(byte)], after, `}]}`])
  expect (read_only_page(page).archive is not none) == is_allowed
}

test "a page with no length is tried again wherever it's cut, even after a repeated name" {
  page = page_with(`"x":{"b":2,"b":1},"x":"é"`)
  size = each(0..page.size)
  outcome = read_from((position, _) => {
    reply = concat(["HTTP/1.0 200 OK\r\n\r\n", if position == 0 { page[..size] } else { page }])
    [Step { action: :send(reply) }, Step { action: :close }]
  })

  expect outcome.lines() == line_with(`"x":{"b":2,"b":1},"x":"é"`) and outcome.requests.size == 3
}

// Returns how long the device is left after it answers one request with this status and headers.
// The body is the page that was asked for, so a 200 isn't a failure.
fn pause_ms_after(status: Int, headers: Str, interval: Interval = 500ms) -> Int {
  var flash = Flash { oldest: 1, size: 8 }
  outcome = read_from((position, after) => {
    page = flash.serve(after)
    if position > 0 { return response_steps(0, 200, page) }
    head = "HTTP/1.1 {status} X\r\n{headers}connection: close\r\ncontent-length: {page.size}\r\n"
    [test_peers.send(0, "{head}\r\n{page}"), Step { action: :close }]
  }, interval: interval)

  expect outcome.counts() == [1, 2, 3, 4, 5, 6, 7, 8]
  outcome.pauses_ms()[0]
}

test "a device whose clock is wrong gets the five seconds that it asks for" {
  (status, day) = each((429, "Thu, 01 Jan 1970"), (503, "Tue, 01 Jan 2036"))
  headers = "Date: {day} 00:10:00 GMT\r\nRetry-After: {day} 00:10:05 GMT\r\n"
  expect 5000 <= pause_ms_after(status, headers) <= 7000
}

// HTTP's three ways to write a date.
type DateStyle = usual | two_digit_year | asctime

fn date_in(style: DateStyle, moment: Moment) -> Text {
  usual = time.format_http(moment)
  [_, day, month, year, clock, _] = usual.words().list() else panic("a date has six words")
  match style {
    :usual => usual
    :two_digit_year => "Sunday, {day}-{month}-{year[2..]} {clock} GMT"
    :asctime => "Sun {month} {day} {clock} {year}"
  }
}

type ClockSeconds = Int where -2_000_000_000 <= it <= 4_000_000_000  // from 1906 to 2096
type WaitSeconds = Int where -10 <= it <= 200_000

test "the device gets the wait that it asks for, up to a day, whatever its clock says" (
  clock: ClockSeconds,
  wait: WaitSeconds,
  date_style: DateStyle,
  wait_style: DateStyle?,
) {
  now = Moment.from_seconds(clock)
  until = now + Duration.from_seconds(wait)
  asked = if wait_style is some(style) { date_in(style, until) } else { "{max(wait, 0)}" }
  headers = "Date: {date_in(date_style, now)}\r\nRetry-After: {asked}\r\n"
  wait_ms = wait.clamp(0, 86_400) * 1000
  expect wait_ms <= pause_ms_after(each(200, 429, 500, 502, 503, 504), headers) <= wait_ms + 1100
}

test "with no readable Date, a date is measured by the technician's clock" {
  date = each("", "Date: soon\r\n")
  headers = "{date}Retry-After: {time.format_http(Clock.now() + 60s)}\r\n"
  expect 59_000 <= pause_ms_after(each(429, 503), headers) <= 61_000
}

test "the interval follows a wait, and a 429 that names none gets a second" {
  expect 7000 <= pause_ms_after(429, "Retry-After: 5\r\n", 2s) <= 7100
  headers = each("", "Retry-After: 0\r\n", "Retry-After: soon\r\n")
  expect 1000 <= pause_ms_after(429, headers, each(100ms, 500ms)) <= 1100
}

type PauseMs = Int where 1 <= it <= 30_000

table Status | code: Int {
  ok         | 200
  missing    | 404
  busy       | 429
  down       | 503
}

// Reads a log with a slow disk, and then waits, as for the next read or for the desk.
fn read_slowly(interval: Interval, save_time: Duration) {
  with Turns = pace.one_turn_in(interval) {
    device = at("http://device:80", interval)
    _ = device.read_log(Archive.new(), (_, _) => _ = tasks.sleep(save_time)) catch _ {}
    _ = tasks.sleep(1m)
  }
}

test "no connection is left idle for over two seconds, whatever the run is waiting for" (
  interval_ms: PauseMs,
  save_ms: PauseMs,
  replies: List<(Status, Small?)>,
) {
  var flash = Flash { oldest: 1, size: 8 }, position = 0, answered_at_ms = Map<Text, Int>()
  run = with_peers(
    1h,
    [test_peers.Server { port: 80 }],
    [],
    (event, received) => {
      if answered_at_ms.swap_remove(event.peer) is some(ms) { expect event.at_ms - ms <= 2000 }
      message = test_peers.read_http_message(edit received) else return []
      page = flash.serve(message.split(' ').get(1)?.strip_prefix("/log?after=")?.to_int())
      (status, wait) = replies.get(position) else (Status.ok, none)
      position += 1

      // This device never closes a connection itself.
      answered_at_ms[event.peer] = event.at_ms
      headers = "retry-after: {wait else 0}\r\ncontent-length: {page.size}\r\n"
      [test_peers.send(0, "HTTP/1.1 {status.code} X\r\n{headers}\r\n{page}")]
    },
    () => read_slowly(Duration.from_ms(interval_ms), Duration.from_ms(save_ms)),
  )

  expect run.result is not none and position > 0 and answered_at_ms.is_empty()
}

fn counts_in(from: Int, to: Int) -> List<Int> { List.filled_by(to - from, i => from + i) }

test "each accepted page is handed over, and only the last as finished" {
  var flash = Flash { oldest: 1, size: 8 }
  expect read_flash(edit flash).saves.map(save => (save.records, save.is_finished))
    == [(4, false), (4, false), (8, true)]

  flash = Flash { oldest: 1, size: 0 }
  expect read_flash(edit flash).saves == [Save { records: 0, is_finished: true }]
}

test "a resumed read doesn't page through the saved records" {
  var flash = Flash { oldest: 65_500, size: 42 }
  outcome = read_flash(edit flash, archive_of_counts(counts_in(65_500, 65_537)))
  expect outcome.paths() == ["/log?after=65535", "/log?after=65535", "/log?after=3"]
  expect outcome.counts() == counts_in(65_500, 65_542)
}

test "a last record that's the oldest of a whole lap is found, though its cursor is taken" {
  before_last = each(9, 1)
  var flash = Flash { oldest: 10, size: 65_536, page_size: 8192, overlap: each(0, 2) }
  outcome = read_flash(edit flash, archive_of_counts([before_last, 10]))
  expect outcome.paths()[..2] == ["/log?after={before_last}", "/log"]
  expect outcome.counts() == [before_last] + counts_in(10, 65_546)
}

test "a last record that's overwritten while its cursor is found to be taken is gone" {
  var flash = Flash { oldest: 65_531, size: 65_536, page_size: 1000, writes: [each(1, 32_767)] }
  outcome = read_flash(edit flash, archive_of_counts([65_530, 65_531]))
  expect outcome.paths() == ["/log?after=65530", "/log"]
  expect outcome.archive is none and outcome.saves.is_empty()
}

test "a resumed read whose first page hides a lap is never saved as finished" (
  page_size: Small,
  burst: Small,
  bursts: List<Burst>,
  bursts_in_page: List<Burst>,
) {
  size = each(65_535, 40_000)
  var flash = Flash {
    oldest: 10,
    size,
    page_size,
    writes: bursts.map(record_count),
    writes_in_page: [65_535 - size + page_size + burst] + bursts_in_page.map(record_count),
  }

  outcome = read_flash(edit flash, archive_of_counts(each([10], [9, 10])))
  expect outcome.archive is none and outcome.saves.all(save => not save.is_finished)
}

test "a read is resumed truly if the log has its last record, and otherwise saves nothing" (
  saved_size: Small,
  room: List<Burst>,
  written: List<Burst>,
  page_size: Small,
  overlap: Small,
  bursts: List<Burst>,
) {
  saved = counts_in(65_530, 65_530 + saved_size)
  last = saved[saved.size - 1]
  var flash = Flash {
    oldest: 65_530,
    size: saved_size + 2,
    room: min(room.sum(record_count), 65_534 - saved_size),
    page_size: page_size * if written.any(burst => burst is :flood(_)) { 1000 } else { 1 },
    overlap: overlap - 1,
    writes: bursts.map(record_count),
  }

  flash.write(written.sum(record_count))
  newest = flash.newest()

  // If a newer record has the first cursor's number, only the second request can find the last.
  is_cursor_taken = saved_size > 1 and newest >= last - 1 + 65_536
  lost_meanwhile = if is_cursor_taken { flash.writes.first() else 0 } else { 0 }
  was_there = flash.oldest + lost_meanwhile <= last
  outcome = read_flash(edit flash, archive_of_counts(saved))
  if not was_there {
    expect outcome.archive is none and outcome.saves.is_empty()
  } else if flash.has_outrun_reader {
    expect outcome.archive is none
  } else {
    counts = Set.of(saved + flash.served).keys().sorted()
    expect outcome.archive == archive_of_counts(counts) and counts[counts.size - 1] >= newest
  }
}
