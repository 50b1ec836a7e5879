// Uploads an archive to the support desk.
import multipart
import streams
import uuid
import web
import ./archive { Archive }
import ./report

pub type Desk { api: web.Client }

// The token goes only to this URL's host, and no other code can read it.
pub fn from_env() -> Desk {
  api = web.from_env(url: "DESK_URL", bearer: "DESK_TOKEN")
  Desk { api: web.Client { ..api, timeout: 1m } }
}

// Streams the archive and its summary as one form, and fails unless the desk confirms it. Every try
// has the same idempotency key and the same bytes, so the desk can drop a repeat.
pub fn Desk.upload(self, case_id: Str, archive: Archive) {
  summary = report.summary_json(archive)
  lines = report.archive_lines(archive)
  form = multipart.encode_streamed(
    [:field("case", case_id), :file("summary", "summary.json", "application/json", summary)],
    "archive",
    "archive.jsonl",
    "application/jsonl",
    lines.size,
  )

  key = "{uuid.v4(Random.bytes(16))}"
  call = web.Request {
    method: "POST",
    headers: [("content-type", form.content_type), ("idempotency-key", key)],
    truncate_body: true,  // Only the reply's status and headers matter.
  }

  retry = web.Retry {
    max_attempts: 5,
    statuses: [429, 500, 502, 503, 504],
    first_delay: 1s,
    max_delay: 8s,
    keep_last_response: true,
  }

  sent = web.with_retries(call, retry, () => {
    @api.upload("/uploads", call, form.size, (edit at) => {
      form.next(edit at, (edit file_at) => streams.next_from(lines, edit file_at))
    })
  })

  _ = sent.require_success(call)
}
