// The records that have been read, in order, and the gaps between them.

// `sequence` is the record's full count.
pub data Record { sequence: Int, event: Text }

pub type Archive { pub readonly records: List<Record> = [] }
  // Sequence numbers strictly increase, so no record appears twice.
  claim every later in 0..@records.size {
    every earlier in 0..later { @records[earlier].sequence < @records[later].sequence }
  }

// A record that belongs before the archive's end, but isn't the one that's there.
pub data Conflict { sequence: Int }

pub fn Archive.new() -> Archive {
  claim result.records.is_empty()

  Archive {}
}

// Adds a record that comes after all the others, and drops one that's already here. Anything else
// fails, because dropping it would lose an event, and adding it would rewrite history.
pub fn Archive.add(edit self, record: Record) {
  spec is_new = every held in old @records { held.sequence < record.sequence }
  claim succeeds == (is_new or (old @records).has(record))
  claim @records == if is_new { old @records + [record] } else { old @records }

  at = @records.partition_point(held => held.sequence < record.sequence)
  if at == @records.size {
    @records.push(record)
  } else if @records[at] != record {
    fail Conflict { sequence: record.sequence }
  }
}
