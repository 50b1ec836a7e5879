// A device's flash log, written from README.md. It knows each record's true count, and puts that in
// the event, so a test can tell what should have been archived.
import json

pub data Flash {
  oldest: Int,  // the count of the oldest record
  size: Int,  // how many records it holds
  room: Int = 0,  // how many more fit. After that, each new one overwrites the oldest
  page_size: Int = 4,  // not counting the overlap
  overlap: Int = 0,  // how many records before the cursor a page repeats
  writes: List<Int> = [],  // how many records are written after each page in turn
  writes_in_page: List<Int> = [],  // and how many between each page's records and its `newest`
  served: List<Int> = [],  // the counts that it has put in pages
  has_outrun_reader: Bool = false,  // whether it got further ahead than 16 bits can follow
}

pub fn event_of(count: Int) -> Text { "event {count}" }

pub fn Flash.newest(self) -> Int { @oldest + @size - 1 }

pub fn Flash.write(edit self, count: Int) {
  added = min(count, @room)
  @room -= added
  @size += added
  @oldest += count - added
}

// Returns the count of the record in the log that has this number.
fn Flash.find(self, seq: Int) -> Int? {
  count = @oldest + (seq - @oldest).floor_mod(65_536)
  if count <= @newest() { count } else { none }
}

// Returns the JSON of the page that follows the number `after`, and then does the next writes.
pub fn Flash.serve(edit self, after: Int?) -> Text {
  next = if after is some(seq) and @find(seq) is some(count) { count + 1 } else { @oldest }
  first = max(next - @overlap, @oldest)
  if @served.max() is some(reached) and first > reached + 32_768 { @has_outrun_reader = true }

  var records = List<Text>()
  for count in first..min(next + @page_size, @newest() + 1) {
    records.push(json.object().put("seq", count % 65_536).put("event", event_of(count)).finish())
    @served.push(count)
  }

  if not @writes_in_page.is_empty() { @write(@writes_in_page.remove(0)) }
  if not records.is_empty() and @newest() - first >= 65_536 { @has_outrun_reader = true }

  newest = if @size == 0 { "null" } else { "{@newest() % 65_536}" }
  if not @writes.is_empty() { @write(@writes.remove(0)) }
  "\{\"newest\":{newest},\"records\":[{records.join(",")}]\}"
}

// A log of three records, two of which a power cut has left half written.
pub fn damaged_page() -> List<u8> {
  concat([
    `{"newest":3,"records":[{"seq":1,"event":"boot"},{"seq":2,"event":"volt`,
    [0xff, 0xff],
    `"},{"seq":3,"event":"caf`,
    [0xc3],
    `"}]}`,
  ])
}
