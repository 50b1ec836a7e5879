// Decodes the page in a device's reply, in two steps: `mend`, and then `page_in`.
import json { Json }
import web
import ./fields { Fields }
import ./pager { BadPage, Entry, Page }

// A page as it's sent. Only a null `newest` means an empty log, so it's told from a missing one.
data SentPage is Json { newest: u16??, records: List<SentRecord> }
data SentRecord is Json { seq: u16, event: Text }

// The library's own message for this names its options, which a technician can't set.
pub data UnknownEncoding {}

UnknownEncoding is Shown {
  fn text(self) -> LogLine { "a page is in an encoding other than gzip" }
}

// Mends the text of the page that a request got, or says that the page isn't whole, so that it can
// be tried again. Any other result is returned as it is.
pub fn mend(take sent: web.SendResult) -> web.SendResult {
  if sent is :response(reply) and reply.ok() {
    if reply.truncated { return :too_large(reply.status, :body) }

    // A power cut can leave a record half written, with control bytes or some that aren't UTF-8.
    mended = web.Response { ..reply, body: escape_controls(reply.lossy_text()) }
    if is_cut_short(mended) { return :truncated(reply.status, :ended_early) }
    return :response(mended)
  }

  sent
}

// Returns the page in a reply that `mend` has passed.
pub fn page_in(reply: web.Response) -> Page {
  claim if succeeds {
    last web.Response.parse_json<SentPage> returned page
      and page.newest == some(result.newest)
      and page.records.size == result.records.size
      and every i, entry in result.records {
        entry.seq == page.records[i].seq and entry.event == page.records[i].event
      }
  }

  page = reply.parse_json<SentPage>() catch e {
    if (reply.header("content-encoding") else "identity") != "identity" { fail UnknownEncoding {} }
    fail e
  }

  newest = page.newest else fail BadPage.no_newest

  // A `json.Unknown` would refuse a repeated name, so the other fields are read by themselves.
  document = fields.parse_any(reply.body)
  served = document.at("records")
  var records = List<Entry>()
  for i, record in page.records {
    others = Fields.of_record(served.item(i))
    records.push(Entry { seq: record.seq, event: record.event, fields: others })
  }

  Page { newest, records }
}

// Where a byte of JSON is. One that follows a backslash is part of an escape, and not of the text.
type Place = outside | in_text | after_backslash

table place_after(place: Place, byte: u8) -> Place {
  :outside         | '"'  => :in_text
  :outside         | _    => :outside
  :in_text         | '"'  => :outside
  :in_text         | '\\' => :after_backslash
  :in_text         | _    => :in_text
  :after_backslash | _    => :in_text
}

// Escapes the control bytes in a page's texts. Any others are left for the parser to judge.
fn escape_controls(page: [u8]) -> List<u8> {
  var escaped = List<u8>(), place = Place.outside
  escaped.reserve(page.size)
  for byte in page {
    if byte < 0x20 and place is :in_text {
      escaped.extend("\\u{Int(byte).hex(4)}")
    } else {
      escaped.push(byte)
    }

    place = place_after(place, byte)
  }

  escaped
}

// A page with no length ends when its connection closes, so only its JSON shows that it was cut.
fn is_cut_short(reply: web.Response) -> Bool {
  if not reply.maybe_truncated { return false }
  _ = reply.json() catch e { return e.cause is :not_json }
  false
}
