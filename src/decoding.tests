// How pages are decoded, from the bytes that a scripted device sends.
import client
import fake_net
import json
import test_peers { Step, response_steps }
import ./archive { Record }
import ./fake_flash { Flash, damaged_page, event_of }
import ./scripted_device { Framing, Outcome, read_from }

with fake_net, Http = client.new_pool(quiet: true)

// Reads a log of one page.
fn read_only_page(page: [u8], framing: Framing = :with_length) -> Outcome {
  body = match framing {
    :with_length => concat(["content-length: {page.size}\r\n\r\n", page])
    :chunked =>
      concat(["transfer-encoding: chunked\r\n\r\n{page.size.hex(1)}\r\n", page, "\r\n0\r\n\r\n"])
    :until_close => concat(["\r\n", page])
  }

  reply = concat(["HTTP/1.1 200 OK\r\nconnection: close\r\n", body])
  read_from((_, _) => [Step { action: :send(copy reply) }, Step { action: :close }])
}

test "a reply that isn't a page gives no archive" {
  body = each(
    "<html>",
    "\{\}",
    `{"error":"the flash is busy","records":[]}`,
    `{"newest":1,"records":[{"seq":65536,"event":"a"}]}`,
    `{"newest":-1,"records":[{"seq":1,"event":"a"}]}`,
    `{"newest":1,"records":[{"seq":1}]}`,
  )
  expect read_from((_, _) => response_steps(0, 200, body)).archive is none
}

test "a page that lacks any one of its fields gives no archive" {
  size = each(0, 1, 9)
  name = each("newest", "records", "seq", "event")
  spoiled_position = each(0..4)
  var flash = Flash { oldest: 1, size }, was_spoiled = false
  outcome = read_from((position, after) => {
    page = flash.serve(after)
    if position != spoiled_position { return response_steps(0, 200, page) }
    spoiled = page.replace("\"{name}\":", `"other":`)
    was_spoiled = spoiled != page
    response_steps(0, 200, spoiled)
  })

  expect (outcome.archive is none) == was_spoiled
}

test "a NUL is kept, and half a surrogate pair is replaced" {
  body = `{"newest":1,"records":[{"seq":1,"event":"a\u0000\ud800","level":"warn"}]}`
  expect read_from((_, _) => response_steps(0, 200, body)).lines()
    == `{"sequence":1,"event":"a\u0000` + "\u{fffd}" + `","fields":{"level":"warn"}}` + "\n"
}

test "a damaged page with no length isn't taken for one that was cut short" {
  outcome = read_only_page(damaged_page(), :until_close)
  expect outcome.archive?.records.map(record => record.event)
    == ["boot", "volt\u{fffd}\u{fffd}", "caf\u{fffd}"]
  expect outcome.paths() == ["/log", "/log"]
}

// The ways that text can be damaged, and how many U+FFFD each becomes (Unicode, section 3.9).
table Damage       | bytes: [u8]              | marks: Int {
  erased_byte      | [0xff]                   | 1
  stray_tail       | [0x80]                   | 1
  one_of_two       | [0xc3]                   | 1
  two_of_three     | [0xe2, 0x82]             | 1
  three_of_four    | [0xf0, 0x9f, 0x98]       | 1
  overlong_quote   | [0xc0, 0xa2]             | 2
  raw_surrogate    | [0xed, 0xa0, 0x80]       | 3
  past_the_last    | [0xf4, 0x90, 0x80, 0x80] | 4
  high_half_escape | `\ud83d`                 | 1
  low_half_escape  | `\ude00`                 | 1
}

// A text in which each stretch that's whole may be followed by some damage.
type DamagedText = List<(Text, Damage?)>

// Returns the JSON string that the device sends. A dot keeps two pieces of damage from joining up.
fn as_served(text: DamagedText) -> List<u8> {
  var served: List<u8> = ['"']
  for (whole, damage) in text {
    quoted = json.quote(".{whole}")
    served.extend(quoted[1..quoted.size - 1])
    if damage is some(kind) { served.extend(kind.bytes) }
  }

  served + ['"']
}

fn as_mended(text: DamagedText) -> Text {
  text.map(((whole, damage)) => ".{whole}" + "\u{fffd}".repeat(damage?.marks else 0)).join("")
}

test "damage in an event becomes U+FFFD, and the rest is kept, however the page is framed" (
  event: DamagedText,
  framing: Framing,
) {
  page = concat([`{"newest":1,"records":[{"seq":1,"event":`, as_served(event), `}]}`])
  outcome = read_only_page(page, framing)
  expect outcome.archive?.records == [Record { sequence: 1, event: as_mended(event) }]
  expect outcome.requests.size == 2
}

test "damage outside a page's texts gives no archive" {
  page = `{"newest":1,"records":[{"seq":1,"event":""}]}`
  at = each(0..=page.size)
  outcome = read_only_page(concat([page[..at], [0xff], page[at..]]), each(Framing.all))
  expect (outcome.archive is not none) == page[..at].ends_with(`"event":"`)
}

// The page of a log whose one record has these members after its number and its event.
fn page_with(members: [u8]) -> List<u8> {
  concat([`{"newest":1,"uptime":9,"records":[{"seq":1,"event":"a",`, members, `}]}`])
}

fn line_with(members: Str) -> Text { `{"sequence":1,"event":"a","fields":{` + members + "\}\}\n" }

type Samples = List<(Text, json.Sample)>

fn fields_of(samples: Samples) -> json.Tree {
  var fields = json.Sample.object(samples).tree()
  for name in ["seq", "event"] { _ = fields.remove(name) }
  fields
}

// Reads a record that's served with `first` on lines of their own, and again with `second` sorted.
fn read_twice(first: json.Tree, second: json.Tree) -> Outcome {
  read_from((position, _) => {
    var record = if position == 0 { copy first } else { copy second }
    expect record.put("seq", json.from_int(1)) and record.put("event", json.from_text("a"))
    if position > 0 { record.sort() }
    page = `{"newest":1,"records":[` + record.json() + `]}`
    response_steps(0, 200, if position == 0 { json.pretty(page) } else { page })
  })
}

test "any fields reach the record's one line, however they're spaced and ordered" (
  samples: Samples,
) {
  fields = fields_of(samples)
  lines = read_twice(fields, fields).lines() else panic("the log is read")
  expect lines.count("\n") == 1
  if fields.json() == `{}` {
    expect lines == `{"sequence":1,"event":"a"}` + "\n"
  } else {
    expect json.equals(lines, `{"sequence":1,"event":"a","fields":` + fields.json() + `}`)
  }
}

test "a repeat is refused just if one of its fields has changed" (
  samples: Samples,
  first: json.Sample,
  second: json.Sample,
) {
  outcome = read_twice(fields_of(samples + [("x", first)]), fields_of(samples + [("x", second)]))
  expect (outcome.archive is not none) == json.equals(first.tree().json(), second.tree().json())
}

test "a value that many readers would change or refuse is passed on as it's written" {
  value = match each(0..4) {
    0 => "[123456789012345678901234567890,0.12345678901234567890123,1e400,1.0,2.50,-0]"
    1 => `"1799331738123456789"`
    2 => `{"b":2,"b":1}`
    else => {
      depth = each(101, 20_000)
      "[".repeat(depth) + "]".repeat(depth)
    }
  }

  outcome = read_only_page(page_with(`"x":` + value), each(Framing.all))
  expect outcome.lines() == line_with(`"x":` + value)
}

test "damage in a field's name or value becomes U+FFFD, and the rest is kept" (
  text: DamagedText,
  framing: Framing,
) {
  served = as_served(text)
  mended = json.quote(as_mended(text))
  members = concat([served, `:[`, served, `,{`, served, `:`, served, `}]`])
  expect read_only_page(page_with(members), framing).lines()
    == line_with("{mended}:[{mended},\{{mended}:{mended}\}]")
}

test "two fields whose names are alike once they're mended are both kept" {
  members = concat([`"v`, each(Damage.all).bytes, `":2,"v`, [0xfe], `":1`])
  lines = read_only_page(page_with(members), each(Framing.all)).lines() else panic("it's read")
  expect lines.contains("\u{fffd}\":2") and lines.contains("\"v\u{fffd}\":1")
}

type ControlByte = u8 where it <= 0x1f

// Quotes and backslashes have cases of their own, as they decide where a text ends.
type Piece = whole(Text) | quote | backslash | control(ControlByte)

// Returns the text, and a JSON string for it whose control bytes are raw.
fn with_raw_controls(pieces: [Piece]) -> (Text, Text) {
  var text = "", served = ""
  for piece in pieces {
    meant = match piece {
      :whole(whole) => copy whole
      :quote => "\""
      :backslash => "\\"
      :control(byte) => "{Char(byte)}"
    }

    quoted = json.quote(meant)
    text.add(meant)
    served.add(if piece is :control(_) { meant[..] } else { quoted[1..quoted.size - 1] })
  }

  (text, "\"{served}\"")
}

// A page with line breaks and tabs between its values, which has `quoted` as every kind of text.
fn page_of_texts(quoted: Str) -> Text {
  "\{\"newest\":2,\r\n\t\"records\":[\{\"seq\":1,\"event\":{quoted},\n"
    + "\"x\":\{{quoted}:\t[{quoted}]\}\},\n\{\"seq\":2,\"event\":\"later\"\}]\}\n"
}

test "a raw control byte in any text is read just as its escape is" (
  pieces: List<Piece>,
  framing: Framing,
) {
  (text, served) = with_raw_controls(pieces)
  outcome = read_only_page(page_of_texts(served), framing)
  expect outcome.archive?.records.map(record => record.event) == [text, "later"]
  escaped = read_only_page(page_of_texts(json.quote(text)), framing)
  expect outcome.archive == escaped.archive and outcome.paths() == escaped.paths()
}

test "a control byte in an escape or between values gives no archive, unless it's spacing" {
  byte = each(0..0x20)
  (before, after, is_allowed) = each(
    (`"event":"a\`, `n"`, false),
    (`"event":"a\`, `"`, false),
    (`"event":"a\u`, `0041"`, false),
    (`"event":"a\u004`, `1"`, false),
    (`"event":"a\\`, `"`, true),
    (`"event":"a\"`, `"`, true),
    (`"event":"a","x":1`, `2`, false),
    (`"event":"a\\"`, "", byte is 9 | 10 | 13),
    (`"event":`, `"a"`, byte is 9 | 10 | 13),
  )
  page = concat([`{"newest":1,"records":[{"seq":1,`, before, [u8(byte)], after, `}]}`])
  expect (read_only_page(page).archive is not none) == is_allowed
}

test "a page with no length is tried again wherever it's cut, even after a repeated name" {
  page = page_with(`"x":{"b":2,"b":1},"x":"é"`)
  size = each(0..page.size)
  outcome = read_from((position, _) => {
    reply = concat(["HTTP/1.0 200 OK\r\n\r\n", if position == 0 { page[..size] } else { page }])
    [Step { action: :send(reply) }, Step { action: :close }]
  })

  expect outcome.lines() == line_with(`"x":{"b":2,"b":1},"x":"é"`) and outcome.requests.size == 3
}

test "a page with no length is read to the close, and refused if it's cut short" {
  var flash = Flash { oldest: 1, size: 2 }
  page = flash.serve(none)
  lost_bytes = each(0, 1)
  reply = "HTTP/1.0 200 OK\r\n\r\n{page[..page.size - lost_bytes]}"
  outcome = read_from((_, _) => [test_peers.send(0, reply), Step { action: :close }])
  expect if lost_bytes == 0 { outcome.counts() == [1, 2] } else { outcome.archive is none }
}

test "a page with no length is tried again if its connection closes early" {
  var flash = Flash { oldest: 1, size: 8 }
  outcome = read_from((position, after) => {
    page = flash.serve(after)
    sent = if position == 1 { page.size / 2 } else { page.size }
    [test_peers.send(0, "HTTP/1.0 200 OK\r\n\r\n{page[..sent]}"), Step { action: :close }]
  })

  expect outcome.counts() == [1, 2, 3, 4, 5, 6, 7, 8] and outcome.requests.size == 4
}

test "a page with no length that's cut just after a raw tab is tried again, as is a 429" {
  var flash = Flash { oldest: 65_530, size: 12 }
  outcome = read_from((position, after) => {
    var page = flash.serve(after)
    for count in 65_530..65_542 { page = page.replace(event_of(count), "a\tb") }
    match position {
      0 => response_steps(0, 429, "")
      1 => {
        reply = "HTTP/1.0 200 OK\r\n\r\n{page.cut('\t').0}\t"
        [test_peers.send(0, reply), Step { action: :close }]
      }
      else => response_steps(0, 200, page)
    }
  }, interval: 10ms)

  expect outcome.paths() == ["/log", "/log", "/log", "/log", "/log?after=65533", "/log?after=1"]
  expect outcome.pauses_ms()[0] >= 1000
  expect outcome.archive?.records.map(record => record.event) == List.filled(12, "a\tb")
}
