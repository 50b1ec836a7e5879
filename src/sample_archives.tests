// Builds the archives that tests start from, or expect.
import ./archive { Archive, Record }
import ./fake_flash { event_of }

// The record that the fake flash has at this count.
pub fn record_of(count: Int) -> Record { Record { sequence: count, event: event_of(count) } }

pub fn archive_of_records(records: [Record]) -> Archive {
  var archive = Archive.new()
  for record in records { archive.add(record) }
  archive
}

pub fn archive_of_counts(counts: [Int]) -> Archive { archive_of_records(counts.map(record_of)) }
