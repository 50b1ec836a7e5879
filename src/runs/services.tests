// The fake device and desk that a whole run talks to, and ways to look at what the desk got.
import json
import multipart
import server/scenarios { FakeResponse, PeerRequest, Peers }
import ../fake_flash { Flash, event_of }

pub data Upload { case_id: Text, summary: Text, archive: Text }

// By default, the log rolls over, and two records are overwritten after the first page.
pub shared type Services {
  pub flash: Flash = Flash { oldest: 65_533, size: 5, page_size: 2, overlap: 1, writes: [4] },
  pub device_replies: List<FakeResponse?> = [],  // set by `script_device`
  pub device_calls: List<Moment> = [],
  pub latest_cursor: Int? = none,
  pub uploads: Map<Text, Upload> = Map(),     // by idempotency key
  pub desk_replies: List<FakeResponse> = [],  // for the next uploads. Each later one gets a 201
  pub upload_tries: Int = 0,
}

fn read_upload(request: PeerRequest) -> Upload {
  form = multipart.read_with_files(request.header("content-type"), request.body)
  Upload {
    case_id: form.fields.get("case") else panic("the form has a case"),
    summary: form.file("summary")?.content.utf8_lossy() else panic("the form has a summary"),
    archive: form.file("archive")?.content.utf8_lossy() else panic("the form has an archive"),
  }
}

pub Services is Peers {
  fn respond(edit self, request: PeerRequest) -> FakeResponse {
    if request.peer == "device" {
      expect request.route == ["GET", "log"] and request.header("authorization") is none
      @device_calls.push(request.at)
      if not @device_replies.is_empty() and @device_replies.remove(0) is some(reply) {
        return reply
      }

      after = request.query.get("after")?.to_int()
      if after is not none { @latest_cursor = after }
      return FakeResponse { body: @flash.serve(after) }
    }

    expect request.route == ["POST", "uploads"]
    if request.header("authorization") != "Bearer placeholder-token" {
      return FakeResponse { status: 401 }
    }

    key = request.header("idempotency-key") else panic("an upload has a key")
    upload = read_upload(request) catch e { panic("an upload is a whole form") }
    expect @uploads.get_or_insert(key, upload) == upload
    @upload_tries += 1
    if @desk_replies.is_empty() { FakeResponse { status: 201 } } else { @desk_replies.remove(0) }
  }
}

with scenarios
with Peers = Services {}

// A full log of 12 records, numbered 65530 to 65535 and then 0 to 5, in pages of 4.
pub fn twelve_records() -> Services { Services { flash: Flash { oldest: 65_530, size: 12 } } }

// The pages that a first read of `twelve_records` gets.
pub fn twelve_pages() -> List<Text> {
  var flash = twelve_records().flash
  cursors: List<Int?> = [none, none, 65_533, 1]
  cursors.map(after => flash.serve(after))
}

// Has the device give these replies in turn, in place of its pages, once it has had `after` more
// requests.
pub fn script_device(replies: [FakeResponse], after: Size = 0) {
  for i, reply in replies {
    Peers.device_replies.grow_to(after + i + 1, none)
    Peers.device_replies[after + i] = reply
  }
}

// Fails all five tries of one page.
pub fn outage() -> List<FakeResponse> { List.filled(5, FakeResponse { status: 503 }) }

pub fn last_upload() -> Upload {
  Peers.uploads.values().last() else panic("there's an upload")
}

pub fn archived_lines() -> List<Text> {
  Peers.uploads.values().flat_map(upload => upload.archive.lines().map(line => "{line}"))
}

// The archive's lines for the counts from `from` up to, but not including, `to`.
pub fn lines_for(from: Int, to: Int) -> Text {
  List
    .filled_by(to - from, i => "\{\"sequence\":{from + i},\"event\":\"{event_of(from + i)}\"\}\n")
    .join("")
}

// Checks an upload against the fake device's own counts, without any of the program's code.
pub fn expect_faithful(upload: Upload) {
  var counts = List<Int>()
  for line in upload.archive.lines() {
    record = json.parse(line)
    count = record.at("sequence").int()
    true_count = record.at("event").text().trim_prefix("event ").to_int() else panic("it's a count")
    expect Peers.flash.served.has(true_count) and true_count % 65_536 == count % 65_536
    counts.push(true_count)
    expect true_count - counts[0] == count - counts[0] % 65_536
  }

  var gap_sizes = List<Int>()
  for i in 1..counts.size {
    expect counts[i] > counts[i - 1]
    if counts[i] > counts[i - 1] + 1 { gap_sizes.push(counts[i] - counts[i - 1] - 1) }
  }

  summary = json.parse(upload.summary)
  expect summary.at("overwritten").items().map(gap => gap.at("size").int()) == gap_sizes

  // It isn't cut short: it spans at least all that the log held at the start.
  expect counts[counts.size - 1] - counts[0] + 1 >= Peers.flash.size
}
