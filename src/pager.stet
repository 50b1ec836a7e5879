// Puts the device's pages together into an archive, and decides when the whole log has been read.
import ./archive { Archive, Conflict, Record }
import ./fields { Fields }
import ./sequence

part honest_pages, resuming

// A record as the device serves it.
pub data Entry { seq: u16, event: Text, fields: Fields? = none }

// `newest` is the number of the newest record in the whole log, or none if the log is empty.
pub data Page { newest: u16?, records: List<Entry> }

// The reasons that a page can't be trusted.
pub type BadPage =
  | no_newest
  | nothing_new
  | out_of_step(seq: u16)
  | conflict(seq: u16)
  | last_record_gone

BadPage is Shown {
  fn text(self) -> LogLine {
    match self {
      :no_newest => "a page doesn't say which record is the newest"
      :nothing_new => "a page has no new records, though the log goes on"
      :out_of_step(seq) =>
        "record {seq} can't be placed: the log was reset, or moved too far for 16 bits to follow"
      :conflict(seq) => "record {seq} contradicts the records before it"
      :last_record_gone =>
        "the log no longer has the last record that was saved, so read into a new file"
    }
  }
}

// A first page can't show that a log is short. If the device writes a few records before it reads
// `newest`, a log of a whole lap seems to hold just those few. So the pager checks:
// - It asks for the oldest records again. A log that hid a lap now begins after the goal, but so
//   does a short one that has been overwritten since.
// - To tell those apart, it asks for what follows a number from before that `oldest` record. A
//   short log starts at its oldest again, but a whole lap has that number, and so seems to go back.
//
// A resumed read's first page can hide a lap too, but there the oldest records may be far behind.
// So it asks for that page again. If the log hid a lap, other records now have those numbers.
type Check = ask_for_oldest | ask_before(oldest: Int) | ask_again(cursor: u16) | passed

// `newest` is the count of the device's newest record as of the latest page, and `goal` is what
// that was at the first page. Paging stops at `goal`, or it could chase a busy device forever.
pub type Pager { pub readonly archive: Archive, newest: Int, pub readonly goal: Int, check: Check }
  claim not @archive.records.is_empty() and has_no_long_jump(@archive.records)
  claim if @check is :ask_before(oldest) { @goal < oldest <= @newest }

fn Pager.is_goal_sure(self) -> Bool { @check is :passed }

// Whether each record is at most half a lap ahead of the one before it.
pub spec fn has_no_long_jump(records: [Record]) -> Bool {
  every i in 1..records.size { records[i].sequence - records[i - 1].sequence <= 32_768 }
}

// The first count from `earliest` on that has the number `seq`.
pub spec fn counted_on(earliest: Int, seq: u16) -> Int {
  earliest + (seq - earliest).floor_mod(65_536)
}

// The last count up to `newest` that has the number `seq`.
spec fn counted_back(newest: Int, seq: u16) -> Int { newest - (newest - seq).floor_mod(65_536) }

// The highest count once `entries` have been read, if it was `last` before them.
spec fn reached(last: Int, entries: [Entry], newest: Int) -> Int {
  entry = entries.last() else return last
  max(reached(last, entries[..entries.size - 1], newest), counted_back(newest, entry.seq))
}

// Whether each entry's count lies within half a lap of the last full count before it.
spec fn are_near(last: Int, entries: [Entry], newest: Int) -> Bool {
  every i, entry in entries {
    -32_768 < counted_back(newest, entry.seq) - reached(last, entries[..i], newest) <= 32_768
  }
}

// Whether `record` is `entry`, counted back from the device's newest record.
spec fn is_served_as(record: Record, entry: Entry, newest: Int) -> Bool {
  record.event == entry.event
    and record.fields == entry.fields
    and record.sequence.floor_mod(65_536) == entry.seq
    and newest - 65_536 < record.sequence <= newest
}

// Starts from the log's first page, or returns none if the log is empty. The device doesn't say how
// often it has rolled over, so the oldest record's count is its own number.
pub fn start(page: Page) -> Pager? {
  claim (succeeds and result is none) == (page.records.is_empty() and page.newest is none)

  // Counts start from the oldest record's own number, and the goal is this page's newest record.
  claim if succeeds and result is some(pager) {
    page.records.first() is some(oldest)
      and page.newest is some(seq)
      and pager.archive.records[0].sequence == oldest.seq
      and pager.newest == counted_on(oldest.seq, seq)
      and pager.goal == pager.newest
      and pager.is_goal_sure() == (pager.goal - oldest.seq >= 32_768)
      and pager.check is :ask_for_oldest | :passed
      and are_near(oldest.seq, page.records, pager.newest)
  }

  // A good first page is accepted, and its counts and the goal are the true ones.
  claim every truth: Truth {
    if truth.is_told_by(page) and truth.is_first_page() {
      succeeds
        and result is some(pager)
        and pager.goal == truth.newest
        and every record in truth.records { pager.archive.records.has(record) }
    }
  }

  claim if succeeds and result is some(pager) {
    (every entry in page.records {
      any record in pager.archive.records { is_served_as(record, entry, pager.newest) }
    })
      and every record in pager.archive.records {
        any entry in page.records { is_served_as(record, entry, pager.newest) }
      }
  }

  if page.records.is_empty() and page.newest is none { return none }
  newest_seq = page.newest else fail BadPage.no_newest
  oldest = page.records.first() else fail BadPage.nothing_new
  newest = oldest.seq + sequence.distance(oldest.seq, newest_seq)

  var archive = Archive.new()
  archive.add(Record { sequence: oldest.seq, event: oldest.event, fields: oldest.fields }) catch _ {
    panic("an empty archive takes any record")
  }

  proof good_pages_fit(archive.records, page)
  add_entries(edit archive, page.records, newest)

  // To hide a lap behind more than half a lap, the device would have to write as many in one page.
  check: Check = if newest - oldest.seq >= sequence.half { :passed } else { :ask_for_oldest }
  Pager { archive, newest, goal: newest, check }
}

// Adds the page that the device served for `cursor`.
pub fn Pager.add_page(edit self, page: Page) {
  // Nothing is lost, nothing is made up, and every page after the checks gets further.
  claim @archive.records.starts_with(old @archive.records)
  claim if succeeds {
    every entry in page.records {
      any record in @archive.records { is_served_as(record, entry, @newest) }
    }
  }

  claim every record in @archive.records {
    (old @archive.records).has(record)
      or any entry in page.records { is_served_as(record, entry, @newest) }
  }

  claim if succeeds and old @is_goal_sure() { @archive.records.size > old @archive.records.size }

  // The goal stays put, and `newest` moves on by the fewest writes that the page allows.
  claim @goal == old @goal
  claim if succeeds {
    page.newest is some(seq) and @newest == counted_on(old @newest, seq)
  }

  claim if succeeds { are_near(last_count(old @archive), page.records, @newest) }

  // The checks end after two pages at most, and after one if the goal is still in the log.
  claim if fails { @check == old @check }
  claim if succeeds and not @is_goal_sure() {
    old @check is :ask_for_oldest
      and @check == :ask_before(counted_back(@newest, page.records[0].seq))
  }

  // A good page is accepted, and its counts are the true ones.
  claim every truth: Truth {
    if truth.is_told_by(page) and truth.can_follow(old self) {
      succeeds
        and @newest == truth.newest
        and every record in truth.records { @archive.records.has(record) }
    }
  }

  // However far the log has jumped, no record is archived in the wrong lap.
  claim every truth: Truth {
    if succeeds and truth.is_told_by(page) and truth.is_in_step_with(old self) {
      every record in truth.records { @archive.records.has(record) }
    }
  }

  // A log that only seemed short is never trusted, if this page has a record that can show it.
  claim every truth: Truth {
    if succeeds and truth.is_told_by(page) and truth.can_show_a_hidden_lap(old self) {
      @newest == truth.newest
    }
  }

  // Nor is it trusted after a page that can't show it.
  claim every truth: Truth {
    if succeeds and @is_goal_sure() and truth.is_told_by(page) and truth.answers_a_check(old self) {
      @newest == truth.newest
    }
  }

  // Nor is one that was resumed, unless the record that would show it is just like an earlier one.
  claim every truth: Truth {
    if succeeds and truth.is_told_by(page) and truth.can_show_a_resumed_lap(old self) {
      @newest == truth.newest
    }
  }

  newest_seq = page.newest else fail BadPage.no_newest
  @newest += sequence.distance(sequence.wrap(@newest), newest_seq)

  size_before = @archive.records.size
  last_before = last_count(@archive)
  proof good_pages_fit(@archive.records, page)
  add_entries(edit @archive, page.records, @newest)
  proof counts_are_true(@archive.records, page)
  proof near_pages_are_placed_truly(last_count(old @archive), page)
  proof first_lap_shows_newest(@archive.records, page, @newest)
  first = page.records.first() else fail BadPage.nothing_new
  first_count = sequence.unwrap(last_before, first.seq)
  match @check {
    :ask_for_oldest => @check = if first_count > @goal { :ask_before(first_count) } else { :passed }
    :ask_before(oldest) => {
      if first_count < oldest { fail BadPage.out_of_step(first.seq) }
      @check = :passed
    }
    :ask_again(_) => @check = :passed
    :passed => if @archive.records.size == size_before { fail BadPage.nothing_new }
  }

  proof passed_check_shows_newest(old self, page, @newest, first_count)
}

// The number of the record that the next page should follow, or none if it should start at the
// oldest.
pub fn Pager.cursor(self) -> u16? {
  claim (result is none) == (@check is :ask_for_oldest)
  claim if @is_goal_sure() and result is some(seq) { seq == last_count(@archive).floor_mod(65_536) }
  claim if @check is :ask_before(oldest) and result is some(seq) {
    seq == (oldest - 2).floor_mod(65_536)
  }

  claim if @check is :ask_again(cursor) { result == cursor }

  match @check {
    :ask_for_oldest => none
    // The record that follows has to be from before the oldest too.
    :ask_before(oldest) => sequence.wrap(oldest - 2)
    :ask_again(cursor) => cursor
    :passed => sequence.wrap(last_count(@archive))
  }
}

pub fn Pager.is_done(self) -> Bool {
  claim result == (@is_goal_sure() and any record in @archive.records { record.sequence >= @goal })

  @is_goal_sure() and last_count(@archive) >= @goal
}

fn last_count(archive: Archive) -> Int {
  require not archive.records.is_empty()
  claim archive.records.last() is some(record) and result == record.sequence

  archive.records[archive.records.size - 1].sequence
}

fn add_entries(edit archive: Archive, entries: [Entry], newest: Int) {
  require not archive.records.is_empty()
  claim if succeeds { are_near(last_count(old archive), entries, newest) }
  claim if fit_after(old archive.records, entries, newest) { succeeds }
  claim archive.records.starts_with(old archive.records)
  claim if has_no_long_jump(old archive.records) { has_no_long_jump(archive.records) }
  claim if succeeds {
    every entry in entries {
      any record in archive.records { is_served_as(record, entry, newest) }
    }
  }

  claim every record in archive.records {
    (old archive.records).has(record)
      or any entry in entries { is_served_as(record, entry, newest) }
  }

  spec last = last_count(archive)
  for i, entry in entries {
    invariant last_count(archive) == reached(last, entries[..i], newest)

    count = sequence.unwrap(last_count(archive), entry.seq)

    // Unwrapping picks the wrong lap after a jump of over 32768. The log holds one lap at most, so
    // that shows as a count that can't be in the log.
    if not (newest - sequence.modulus < count <= newest) { fail BadPage.out_of_step(entry.seq) }
    archive.add(Record {
      sequence: count,
      event: entry.event,
      fields: entry.fields,
    }) catch Conflict(_) {
      fail BadPage.conflict(entry.seq)
    }
  }
}
