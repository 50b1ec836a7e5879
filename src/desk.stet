// Uploads an archive to the support desk.
import error
import multipart
import net
import settings
import sha256
import streams
import uuid
import web
import ./archive { Reading }
import ./report

pub type Desk { api: web.Client }

// The token goes only to this URL's host, and no other code can read it.
pub fn from_env() -> Desk {
  // The library refuses this too, but it blames the token.
  if settings.url("DESK_URL") is some(url) and is_unencrypted_and_remote(url) {
    fail error.other("DESK_URL has to be https, unless it's on this machine")
  }

  api = web.from_env(url: "DESK_URL", bearer: "DESK_TOKEN")
  Desk { api: web.Client { ..api, timeout: 1m } }
}

fn is_unencrypted_and_remote(url: Url) -> Bool {
  Url.raw_parts(url.lower_ascii()) is some(parts)
    and parts.scheme == "http"
    and parts.host is some(host)
    and not net.is_loopback(host.trim_prefix("[").trim_suffix("]"))
}

// Where an upload's idempotency key comes from. One from its contents is the same in every run.
pub type KeySource = random | contents

// Streams the archive and its summary as one form, and fails unless the desk confirms it. Every try
// has the same idempotency key and the same bytes, so the desk can drop a repeat.
pub fn Desk.upload(self, case_id: Str, reading: Reading, key_source: KeySource) {
  // The form holds the case and this archive's summary, and then a file of all this archive's
  // lines.
  claim before multipart.encode_streamed(parts, name, _, _, size) {
    parts is [:field("case", sent_case), :file("summary", _, _, summary)]
      and sent_case == case_id
      and (any report.summary_json(of) returned text { of == reading and summary == text.bytes })
      and name == "archive"
      and any report.archive_lines(of) returned text { of == reading.archive and size == text.size }
  }

  claim before next_piece(file, _) {
    any report.archive_lines(of) returned text { of == reading.archive and file == text }
  }

  // Every try is a POST of that one form, at its whole size.
  claim multipart.encode_streamed.calls.size <= 1
  claim before web.Client.upload(_, _, request, size, _, _) {
    request.method == "POST" and any multipart.encode_streamed returned form {
      size == form.size and request.headers.has(("content-type", form.content_type))
    }
  }

  // It only succeeds if the desk answered a try with a 201, a 204 or another 2xx that's seen not to
  // be a web page, or said that it has this upload already.
  claim if succeeds {
    any web.Client.upload returned sent {
      sent.status() is some(201 | 204)
        or (sent is :response(reply) and match reply.status {
          200..=299 => not is_html(reply)
          409 => reply.already_done or reply.header("x-already-done") == "1"
          else => false
        })
    }
  }

  summary = report.summary_json(reading)
  lines = report.archive_lines(reading.archive)
  form = multipart.encode_streamed(
    [:field("case", case_id), :file("summary", "summary.json", "application/json", summary)],
    "archive",
    "archive.jsonl",
    "application/jsonl",
    lines.size,
  )

  key = match key_source {
    :random => uuid.v4(Random.bytes(16))
    :contents => key_of([case_id, summary, lines])
  }

  call = web.Request {
    method: "POST",
    headers: [("content-type", form.content_type), ("idempotency-key", "{key}")],
    // Only the reply's status and headers matter. These wait for them, and keep them whatever
    // becomes of its body.
    status_only: true,
    truncate_body: true,
    max_body: 0,
  }

  retry = web.Retry {
    max_attempts: 5,
    statuses: [429, 500, 502, 503, 504],
    first_delay: 1s,
    max_delay: 8s,
    keep_last_response: true,
  }

  sent = web.with_retries(call, retry, () => {
    tried = @api.upload("/uploads", call, form.size, (edit at) => {
      form.next(edit at, (edit file_at) => next_piece(lines, edit file_at))
    })

    end_retries_if_maybe_web_page(tried)
  })

  require_confirmation(sent, call)
}

// Fails unless the last try's result confirms the upload. Nothing else decides that.
fn require_confirmation(take sent: web.SendResult, call: web.Request) {
  match sent {
    // The desk already has it. The library only accepts this once the whole form has been sent.
    :response(reply) if reply.status == 409 and reply.header("x-already-done") == "1" => {}
    :response(reply) if may_be_web_page(reply.status) and is_html(reply) =>
      fail unconfirmed("a web page came back, perhaps for signing in")
    _ if sent is not :response(_) and sent.status() is some(status) and may_be_web_page(status) =>
      fail unconfirmed("a {status} came back that couldn't be read, and may be a web page")
    // Any other 2xx to the whole form confirms it. A failure says whether the desk may have it.
    else => _ = sent.require_success(call)
  }
}

// If a 2xx comes early and the desk then stops taking the form, the library drops its headers,
// calls it `:lost` and tries again. But it may be a web page, which gets no further try. The
// library takes a POST whose 2xx is `:truncated` to have been carried out, so that case ends the
// retries.
fn end_retries_if_maybe_web_page(take tried: web.SendResult) -> web.SendResult {
  if tried is :lost(:early_success(status)) and may_be_web_page(status) {
    return :truncated(status, :early_success)
  }

  tried
}

// A gateway in front of the desk may answer with its sign-in page.
fn may_be_web_page(status: u16) -> Bool { status is 200..=299 and status is not 201 | 204 }

fn is_html(reply: web.Response) -> Bool {
  reply.headers.raw().any(((name, value)) => {
    name.equals_no_case_ascii("content-type")
      and value.cut(';').0.trim().equals_no_case_ascii("text/html")
  })
}

fn unconfirmed(take reason: LogLine) -> error.Error { error.other(reason).as_partly_done() }

// Each part is hashed after its size, so that text can't move from one to the next unnoticed.
fn key_of(parts: [Str]) -> uuid.Uuid {
  var hash = sha256.Sha256.new()
  for part in parts {
    hash.add("{part.size}:")
    hash.add(part)
  }

  uuid.of_version(8, hash.digest())
}

// The form's source for its file. It has a name of its own so that a claim can say what it's given.
fn next_piece(file: Str, edit at: Size) -> List<u8>? {
  claim if result is some(piece) {
    old at < at <= file.size and piece == file.bytes[old at..at]
  } else {
    at >= file.size
  }

  streams.next_from(file, edit at)
}
