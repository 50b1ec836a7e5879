// Requests pages from the device's diagnostics endpoint, and tries again if that fails.
import web
import ./archive { Archive, Record }
import ./decoding
import ./pace { Interval }
import ./pager { Entry, Page, Pager }

part whole_log

pub type Device { api: web.Client, interval: Interval }

// Whether the device's pace is one request in each `interval`.
pub spec fn Device.is_paced_at(self, interval: Duration) -> Bool { @interval == interval }

pub fn at(url: Url, interval: Interval) -> Device {
  claim if succeeds { result.is_paced_at(interval) }

  // A device may serve one connection at a time, so none is kept while the run waits.
  network = web.Network { reuse: :never }
  Device { api: web.Client { site: web.site(url), network }, interval }
}

// The library's own messages for these name its options, which a technician can't set.
pub type BadReply = redirect(status: u16) | too_large

BadReply is Shown {
  fn text(self) -> LogLine {
    match self {
      :redirect(status) => "the device answered {status}, and redirects aren't followed"
      :too_large => "the device's reply is too large"
    }
  }
}

fn Device.read_page(self, cursor: u16?) -> Page {
  claim if succeeds { last decoding.page_in returned page and page == result }
  claim web.with_retries.calls.size <= 1

  call = web.Request {
    headers: [("accept", "application/json")],
    decompress: true,
    allow_close_delimited: true,  // A page's JSON shows whether it's whole.
    truncate_body: true,          // This keeps the Retry-After of an error whose body broke off.
  }

  // Reading a page changes nothing, so it can be tried again. A client's own `retry` won't do, as
  // it stops retrying a site that has failed often, however well the read is getting on.
  retry = web.Retry {
    max_attempts: 5,
    statuses: [429, 500, 502, 503, 504],
    first_delay: 500ms,
    respect_retry_after: false,  // It would go by the technician's clock, so pace.stet does it.
    retry_truncated: true,
  }

  sent = web.with_retries(call, retry, () => decoding.mend(@try_page(cursor, call)))
  if sent.status() is some(status) and status is 301..=303 | 307 | 308 {
    fail BadReply.redirect(status)
  }

  if sent is :too_large(200..=299, _) { fail BadReply.too_large }
  decoding.page_in(sent.require_success(call))
}

// Makes one request, at the device's pace.
fn Device.try_page(self, cursor: u16?, call: web.Request) -> web.SendResult {
  claim web.Client.send.calls.size <= 1

  if not pace.wait_before_request(@interval) { return :canceled(none) }

  path: Url = if cursor is some(seq) { "/log?after={seq}" } else { "/log" }

  // With `:once`, the library never sends a request again by itself, ahead of its turn.
  sent = @api.send(path, web.Request { ..call, effect: :once })
  pace.hold_off_after(sent, @interval)
  sent
}
