// A device's flash log, written from README.md. It knows each record's true count, and puts that in
// the event, so a test can tell what should have been archived.
import json

pub data Flash {
  oldest: Int,             // the count of the oldest record
  size: Int,               // how many records it holds. Each new one overwrites the oldest
  page_size: Int = 4,      // not counting the overlap
  overlap: Int = 0,        // how many records before the cursor a page repeats
  writes: List<Int> = [],  // how many records are written after each page in turn
  served: List<Int> = [],  // the counts that it has put in pages
}

pub fn event_of(count: Int) -> Text { "event {count}" }

// Returns the JSON of the page that follows the number `after`, and then does the next writes.
pub fn Flash.serve(edit self, after: Int?) -> Text {
  end = @oldest + @size
  var next = @oldest
  if after is some(seq) {
    for count in @oldest..end {
      if count % 65_536 == seq { next = count + 1 }
    }
  }

  var records = List<Text>()
  for count in max(next - @overlap, @oldest)..min(next + @page_size, end) {
    records.push(json.object().put("seq", count % 65_536).put("event", event_of(count)).finish())
    @served.push(count)
  }

  if not @writes.is_empty() { @oldest += @writes.remove(0) }
  newest = if @size == 0 { "null" } else { "{(end - 1) % 65_536}" }
  "\{\"newest\":{newest},\"records\":[{records.join(",")}]\}"
}
