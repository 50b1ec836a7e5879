// The records that have been read, in order, and the gaps between them.
import json { Json }
import ./fields { Fields }

// `sequence` is the record's full count.
pub data Record { sequence: Int, event: Text, fields: Fields? = none }

pub type Archive { pub readonly records: List<Record> = [] }
  // Sequence numbers strictly increase, so no record appears twice.
  claim every later in 0..@records.size {
    every earlier in 0..later { @records[earlier].sequence < @records[later].sequence }
  }

// An archive, and whether the read that last added to it reached its end.
pub data Reading { archive: Archive, is_finished: Bool }

// A record that belongs before the archive's end, but isn't the one that's there.
pub data Conflict { sequence: Int }

pub fn Archive.new() -> Archive {
  claim result.records.is_empty()

  Archive {}
}

// Adds a record that comes after all the others, and drops one that's already here. Anything else
// fails, because dropping it would lose an event, and adding it would rewrite history.
pub fn Archive.add(edit self, record: Record) {
  spec is_new = every held in old @records { held.sequence < record.sequence }
  claim succeeds == (is_new or (old @records).has(record))
  claim @records == if is_new { old @records + [record] } else { old @records }

  at = @records.partition_point(held => held.sequence < record.sequence)
  if at == @records.size {
    @records.push(record)
  } else if @records[at] != record {
    fail Conflict { sequence: record.sequence }
  }
}

// The `size` records from `first` to `last`, inclusive, were overwritten before they could be read.
pub data Gap is Json { first: Int, last: Int, size: Int }

spec fn lies_between(gap: Gap, before: Record, after: Record) -> Bool {
  gap.first == before.sequence + 1
    and gap.last == after.sequence - 1
    and gap.size == after.sequence - before.sequence - 1
}

pub fn Archive.gaps(self) -> List<Gap> {
  // Every gap between adjacent records is reported with its exact size, and nothing else is.
  claim every i in 1..@records.size {
    if @records[i].sequence - @records[i - 1].sequence > 1 {
      any gap in result { lies_between(gap, @records[i - 1], @records[i]) }
    }
  }

  claim every gap in result {
    gap.size > 0 and any i in 1..@records.size { lies_between(gap, @records[i - 1], @records[i]) }
  }

  // No archived record is called overwritten, and each number is accounted for just once.
  claim every gap in result {
    every record in @records { not (gap.first <= record.sequence <= gap.last) }
  }

  claim if not @records.is_empty() {
    @records.size + result.sum(gap => gap.size)
      == @records[@records.size - 1].sequence - @records[0].sequence + 1
  }

  var gaps = List<Gap>()
  for i in 1..@records.size {
    first = @records[i - 1].sequence + 1
    last = @records[i].sequence - 1
    if first <= last { gaps.push(Gap { first, last, size: last - first + 1 }) }
  }

  gaps
}
