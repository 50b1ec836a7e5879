// Reads the whole log from the device's diagnostics endpoint.
import rate_limit
import web
import ./archive { Archive }
import ./pager { Page }

pub type Device { api: web.Client }

// The time between two requests. The longest is the rate limiter's own limit, a year.
pub type Interval = Duration where 0s < it <= 366 * 24h, "must be above 0 and at most a year"

// Reading a page changes nothing, so it can be tried again. Each try waits for its own turn.
pub fn at(url: Url, interval: Interval) -> Device {
  max_rate = rate_limit.WindowLimit { n: 1, per: interval }
  retry = web.Retry {
    max_attempts: 5,
    statuses: [429, 500, 502, 503, 504],
    first_delay: 500ms,
    time_limit: forever,  // By default, a Retry-After of a minute would make it give up.
  }

  Device { api: web.Client { site: web.site(url), max_rate, retry } }
}

// Returns the log from its oldest record to at least the one that was newest at the first request.
pub fn Device.read_log(self) -> Archive {
  var progress = pager.start(@read_page(none)) else return Archive.new()
  while not progress.is_done() { progress.add_page(@read_page(progress.cursor())) }
  progress.archive
}

fn Device.read_page(self, cursor: u16?) -> Page {
  seq = cursor else return @api.get_json<Page>("/log")
  @api.get_json<Page>("/log?after={seq}")
}
