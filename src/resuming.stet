// Finds a saved archive's last record in the log, so that a read can go on from it.
part of pager

// The cursor for a read's first request. A page only has to show what follows its cursor, so that's
// the record before the last. If there's none, the last record was the log's oldest.
pub fn first_cursor(saved: Archive) -> u16? {
  claim (result is none) == (saved.records.size < 2)
  claim if result is some(seq) {
    seq == saved.records[saved.records.size - 2].sequence.floor_mod(65_536)
  }

  before_last = try saved.records.get(saved.records.size - 2)
  sequence.wrap(before_last.sequence)
}

// Whether the page's newest is a lap or more ahead of the record before the last.
pub spec fn has_lost_its_cursor(saved: [Record], page: Page) -> Bool {
  saved.size >= 2
    and page.newest is some(seq)
    and counted_on(saved[saved.size - 1].sequence, seq) - saved[saved.size - 2].sequence >= 65_536
}

// Whether the page for `first_cursor` may have missed the last record only because a newer one has
// the cursor's number. If the log still has the last record, that's now its oldest.
pub fn is_astray(saved: Archive, page: Page) -> Bool {
  claim result == (has_lost_its_cursor(saved.records, page) and not has_last_of(saved, page))

  before_last = saved.records.get(saved.records.size - 2) else return false
  newest_seq = page.newest else return false
  newest = count_from(last_count(saved), newest_seq)
  newest >= before_last.sequence + sequence.modulus and not has_last_of(saved, page)
}

fn has_last_of(saved: Archive, page: Page) -> Bool {
  claim result
    == (saved.records.last() is some(last) and any entry in page.records {
      entry.seq == last.sequence.floor_mod(65_536)
        and entry.event == last.event
        and entry.fields == last.fields
    })

  last = saved.records.last() else return false
  page.records.has(Entry {
    seq: sequence.wrap(last.sequence),
    event: last.event,
    fields: last.fields,
  })
}

fn count_from(earliest: Int, seq: u16) -> Int {
  claim result == counted_on(earliest, seq)

  earliest + sequence.distance(sequence.wrap(earliest), seq)
}

// Goes on from `saved`, if `page` shows that the log still has its last record. `first_newest` is
// from the run's first page, which is this one unless it was astray.
pub fn resume(saved: Archive, page: Page, first_newest: u16?) -> Pager {
  require not saved.records.is_empty()
  proved require has_no_long_jump(saved.records)
  claim (fails BadPage.last_record_gone) == not has_last_of(saved, page)

  // The counts carry on, and the goal is the record that was newest at the first request.
  claim if succeeds {
    result.archive.records.starts_with(saved.records)
      and first_newest is some(first_seq)
      and result.goal == counted_on(last_count(saved), first_seq)
      and page.newest is some(seq)
      and result.newest == counted_on(result.goal, seq)
      and result.is_goal_sure() == (result.goal - last_count(saved) >= 32_768)
      and (result.is_goal_sure() or result.cursor() == first_cursor(saved))
      and are_near(last_count(saved), page.records, result.newest)
  }

  // Nothing is lost, and nothing is made up.
  claim if succeeds {
    (every entry in page.records {
      any record in result.archive.records { is_served_as(record, entry, result.newest) }
    })
      and every record in result.archive.records {
        saved.records.has(record)
          or any entry in page.records { is_served_as(record, entry, result.newest) }
      }
  }

  // A good page that has the last record is accepted, and its counts are the true ones.
  claim every truth: Truth {
    if truth.is_told_by(page) and truth.can_resume(saved.records, first_newest) {
      succeeds
        and result.newest == truth.newest
        and every record in truth.records { result.archive.records.has(record) }
    }
  }

  if not has_last_of(saved, page) { fail BadPage.last_record_gone }
  last = last_count(saved)
  goal = count_from(last, first_newest else fail BadPage.no_newest)
  newest = count_from(goal, page.newest else fail BadPage.no_newest)

  var archive = copy saved
  proof good_pages_fit(archive.records, page)
  add_entries(edit archive, page.records, newest)
  proof counts_are_true(archive.records, page)

  check: Check = match first_cursor(saved) {
    _ if goal - last >= sequence.half => :passed
    some(cursor) => :ask_again(cursor)
    none => :ask_for_oldest
  }

  Pager { archive, newest, goal, check }
}
