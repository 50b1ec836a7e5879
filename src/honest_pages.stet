// What a good page is, in terms of the true counts that the device never shows.
part of pager

// The records that the device really served, in order, and its newest one. They're counted from the
// same lap as the archive.
data Truth { records: List<Record>, newest: Int }

spec fn Truth.is_told_by(self, page: Page) -> Bool {
  page.newest is some(seq)
    and seq == @newest.floor_mod(65_536)
    and page.records.size == @records.size
    and (every i, record in @records {
      page.records[i].event == record.event
        and page.records[i].fields == record.fields
        and page.records[i].seq == record.sequence.floor_mod(65_536)
        and record.sequence <= @newest
    })
    and every i in 1..@records.size { @records[i - 1].sequence < @records[i].sequence }
}

spec fn Truth.has_no_reused_number(self) -> Bool {
  every record in @records { record.sequence > @newest - 65_536 }
}

// Whether there are records, none has had its number used again, and none is far from its neighbor.
spec fn Truth.fits_in_16_bits(self) -> Bool {
  not @records.is_empty() and @has_no_reused_number() and has_no_long_jump(@records)
}

spec fn Truth.is_first_page(self) -> Bool {
  @fits_in_16_bits() and 0 <= @records[0].sequence < 65_536
}

// Whether the page starts within half a lap of the end of `held`, and only repeats what's there.
spec fn Truth.joins(self, held: [Record]) -> Bool {
  @fits_in_16_bits()
    and held.last() is some(last)
    and last.sequence - 32_768 < @records[0].sequence <= last.sequence + 32_768
    and every record in @records { record.sequence > last.sequence or held.has(record) }
}

// Whether the page joins the archive, gets further if it has to, and doesn't start before a record
// that was the oldest.
spec fn Truth.can_follow(self, pager: Pager) -> Bool {
  @joins(pager.archive.records)
    and pager.newest <= @newest < pager.newest + 65_536
    and match pager.check {
      :ask_for_oldest | :ask_again(_) => true
      :ask_before(oldest) => @records[0].sequence >= oldest
      :passed => @records[@records.size - 1].sequence > last_count(pager.archive)
    }
}

// Whether the page has the last of the `saved` records, and its newest is no older than the one
// that the run's first page named.
spec fn Truth.can_resume(self, saved: [Record], first_newest: u16?) -> Bool {
  @joins(saved)
    and saved.last() is some(last)
    and @records.has(last)
    and first_newest is some(seq)
    and counted_on(last.sequence, seq) <= @newest
}

// Whether the device has written less than a lap since the pager's `newest`, and the page doesn't
// go back as much as half a lap. It may start any distance ahead, and use a number twice.
spec fn Truth.is_in_step_with(self, pager: Pager) -> Bool {
  pager.newest <= @newest < pager.newest + 65_536
    and every record in @records { record.sequence > last_count(pager.archive) - 32_768 }
}

// Whether the page has a record from the archive's first lap, whose number hasn't been used again.
// The pager's `newest` may be any number of laps too low.
spec fn Truth.can_show_a_hidden_lap(self, pager: Pager) -> Bool {
  pager.newest <= @newest and any record in @records {
    @newest - 65_536 < record.sequence < pager.archive.records[0].sequence + 65_536
  }
}

// Whether the page has a record within a lap of the archive's end, whose number hasn't been used
// again, and which isn't just like an earlier one. The pager's `newest` may be any number of laps
// too low.
spec fn Truth.can_show_a_resumed_lap(self, pager: Pager) -> Bool {
  pager.newest <= @newest and any record in @records {
    @newest - 65_536 < record.sequence <= last_count(pager.archive) + 65_536
      and every held in pager.archive.records { not is_twin_of(held, record) }
  }
}

// Whether `earlier` is whole laps before `record`, with the same event and fields.
spec fn is_twin_of(earlier: Record, record: Record) -> Bool {
  earlier.sequence < record.sequence
    and (record.sequence - earlier.sequence) % 65_536 == 0
    and earlier.event == record.event
    and earlier.fields == record.fields
}

// Whether the page starts where a pager that's unsure of its goal asked it to, in a log that holds
// a lap at most, and has moved by less than one. The pager's `newest` may be any number of laps too
// low, and `newest_before` is what it should have been.
spec fn Truth.answers_a_check(self, pager: Pager) -> Bool {
  first = @records.first() else return false
  newest_before = counted_back(@newest, sequence.wrap(pager.newest))
  starts_as_asked = if pager.cursor() is some(seq) {
    @newest - 65_536 < first.sequence <= counted_back(newest_before, seq) + 1
  } else {
    newest_before - 65_536 < first.sequence < pager.archive.records[0].sequence + 65_536
  }

  pager.check is :ask_for_oldest | :ask_before(_)
    and pager.goal <= pager.newest < pager.goal + 65_535
    and pager.newest <= newest_before
    and starts_as_asked
}

// Whether each entry is near the last one read, and is either new or one of `held`.
spec fn fit_after(held: [Record], entries: [Entry], newest: Int) -> Bool {
  held.last() is some(last)
    and are_near(last.sequence, entries, newest)
    and every i, entry in entries {
      counted_back(newest, entry.seq) > reached(last.sequence, entries[..i], newest)
        or any record in held { is_served_as(record, entry, newest) }
    }
}

// Counting back from `newest` finds each true count, so each entry is near the one before it.
proof fn good_page_fits(held: [Record], page: Page, truth: Truth) {
  require truth.is_told_by(page) and truth.joins(held)
  claim fit_after(held, page.records, truth.newest)

  last = held[held.size - 1].sequence
  prove every i in 0..page.records.size {
    counted_back(truth.newest, page.records[i].seq) == truth.records[i].sequence
  }

  prove every i in 0..page.records.size {
    reached(last, page.records[..i], truth.newest)
      == if i == 0 { last } else { max(last, truth.records[i - 1].sequence) }
  }
}

proof fn good_pages_fit(held: [Record], page: Page) {
  claim every truth: Truth {
    if truth.is_told_by(page) and truth.joins(held) { fit_after(held, page.records, truth.newest) }
  } by {
    good_page_fits(held, page, truth)
  }
}

// Only one count in the log's last lap has an entry's number, so it's the true one.
proof fn counts_are_true(held: [Record], page: Page) {
  claim every truth: Truth {
    if truth.is_told_by(page) and truth.has_no_reused_number() and every entry in page.records {
      any record in held { is_served_as(record, entry, truth.newest) }
    } {
      every i in 0..truth.records.size { held.has(truth.records[i]) }
    }
  }
}

// A record whose number was used again would be counted a lap too high, and so wouldn't be near.
proof fn near_pages_are_placed_truly(last: Int, page: Page) {
  claim every truth: Truth {
    if truth.is_told_by(page)
        and are_near(last, page.records, truth.newest)
        and every record in truth.records { record.sequence > last - 32_768 } {
      truth.has_no_reused_number()
    }
  }
}

// If `newest` were a lap too low, a record from the first lap would be counted before the archive.
proof fn first_lap_shows_newest(held: [Record], page: Page, newest: Int) {
  require not held.is_empty() and every record in held { held[0].sequence <= record.sequence }
  require every entry in page.records {
    any record in held { is_served_as(record, entry, newest) }
  }

  claim every truth: Truth {
    if truth.is_told_by(page)
        and newest <= truth.newest
        and (truth.newest - newest) % 65_536 == 0
        and any record in truth.records {
          truth.newest - 65_536 < record.sequence < held[0].sequence + 65_536
        } {
      newest == truth.newest
    }
  }
}

// If `newest` were a lap too low, the page would begin after the goal, or before the oldest record.
proof fn passed_check_shows_newest(pager: Pager, page: Page, newest: Int, first_count: Int) {
  require page.newest is some(seq) and newest == counted_on(pager.newest, seq)
  require page.records.first() is some(first) and first_count == counted_back(newest, first.seq)
  require not pager.archive.records.is_empty() and first_count >= pager.archive.records[0].sequence
  require if pager.check is :ask_before(oldest) { first_count >= oldest }
  claim every truth: Truth {
    if truth.is_told_by(page)
        and truth.answers_a_check(pager)
        and (pager.check is not :ask_for_oldest or first_count <= pager.goal) {
      newest == truth.newest
    }
  }
}
