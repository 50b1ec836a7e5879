// Reads the device's whole log, a page at a time, as the pager directs.
part of device

spec fn is_copy_of(record: Record, entry: Entry) -> Bool {
  record.event == entry.event
    and record.fields == entry.fields
    and record.sequence.floor_mod(65_536) == entry.seq
}

spec fn holds_page(records: [Record], page: Page) -> Bool {
  every entry in page.records {
    any record in records { is_copy_of(record, entry) }
  }
}

// A page that was astray is left out, since its records can't be placed. No accepted page is.
spec fn holds_every_page(records: [Record], saved: Archive) -> Bool {
  (every Device.read_page(_, _) returned page {
    pager.has_lost_its_cursor(saved.records, page) or holds_page(records, page)
  })
    and (every pager.resume(_, page, _) returned _ { holds_page(records, page) })
    and every pager.Pager.add_page(_, page) returned _ { holds_page(records, page) }
}

// Whether `archive` has what was saved, then what was served, and nothing else.
spec fn is_all_that_was_read(archive: Archive, saved: Archive) -> Bool {
  archive.records.starts_with(saved.records)
    and holds_every_page(archive.records, saved)
    and holds_nothing_else(archive.records, saved)
}

spec fn holds_nothing_else(records: [Record], saved: Archive) -> Bool {
  every record in records {
    saved.records.has(record)
      or any Device.read_page(_, _) returned page {
        any entry in page.records { is_copy_of(record, entry) }
      }
  }
}

// Whether `records` go from the oldest record of the log's first page to its newest, or further.
spec fn spans_log(records: [Record], first_page: Page) -> Bool {
  oldest = first_page.records.first() else return first_page.newest is none and records.is_empty()
  first_page.newest is some(newest)
    and not records.is_empty()
    and records[0].sequence == oldest.seq
    and records[records.size - 1].sequence >= pager.counted_on(oldest.seq, newest)
}

// Returns the log up to at least the record that was newest at the first request. It goes on from
// the records that are `saved`, or starts at the oldest if there are none. After each page, `save`
// gets the archive so far, and whether the read has reached its end. The caller provides the
// turns, since a wait that the device asks for may outlast the read.
pub fn Device.read_log<E>(self, saved: Archive, save: fn(Archive, Bool) fails E) -> Archive {
  proved require pager.has_no_long_jump(saved.records)

  // The archive holds all that was saved or served and nothing else, and no failure is passed over.
  claim if succeeds { is_all_that_was_read(result, saved) }
  claim if succeeds { pager.has_no_long_jump(result.records) }
  claim if succeeds {
    Device.read_page never failed and pager.Pager.add_page never failed and hand_over never failed
  }

  // With nothing saved, the first request asks for the oldest records, and the read goes on to that
  // page's newest.
  claim before Device.read_page(_, cursor) {
    Device.read_page returned _ or cursor == pager.first_cursor(saved)
  }

  claim before pager.start(page) {
    Device.read_page.calls.size == 1 and last Device.read_page returned page
  }

  claim if succeeds and saved.records.is_empty() {
    any pager.start(page) returned _ { spans_log(result.records, page) }
  }

  // Otherwise it goes on to the first page's newest too, and only once the last record is found.
  claim before pager.resume(from, page, first_newest) {
    from == saved
      and last Device.read_page returned page
      and any Device.read_page(_, cursor) returned first {
        cursor == pager.first_cursor(saved) and first.newest == first_newest
      }
  }

  claim if succeeds and saved.records.last() is some(last) {
    any pager.resume(_, _, first_newest) returned _ {
      first_newest is some(seq)
        and result.records[result.records.size - 1].sequence >= pager.counted_on(last.sequence, seq)
    }
  }

  // Each later request is the one that the pager asked for, and only the pager ends the read.
  claim before Device.read_page(_, cursor) {
    not (pager.start called or pager.resume called) or last pager.Pager.cursor returned cursor
  }

  claim before pager.Pager.add_page(_, page) { last Device.read_page returned page }

  claim if succeeds {
    result.records.is_empty() or last pager.Pager.is_done returned true
  }

  claim if fails {
    Device.read_page failed _
      or pager.start failed _
      or pager.resume failed _
      or pager.Pager.add_page failed _
      or hand_over failed _
  }

  // Each accepted page is saved before the next request, and a refused one never is.
  claim before Device.read_page(_, _) {
    (after pager.start returned _ { hand_over returned _ })
      and (after pager.resume returned _ { hand_over returned _ })
      and after pager.Pager.add_page returned _ { hand_over returned _ }
  }

  claim before hand_over(archive, _, _) {
    (pager.start returned _ or pager.resume returned _)
      and pager.Pager.add_page never failed
      and is_all_that_was_read(archive, saved)
  }

  // A read is only saved as finished at its end, and what's saved then is what's returned.
  claim before hand_over(archive, is_finished, _) {
    not is_finished or archive.records.is_empty() or last pager.Pager.is_done returned true
  }

  claim if succeeds {
    any hand_over(archive, is_finished, _) returned _ { is_finished and archive == result }
  }

  // Every request waits its turn.
  claim before web.Client.send(_, _, _) { last pace.wait_for_turn returned true }
  claim never uses network except [web.Client.send]

  // Whatever a reply's status, the next request's turn is put off by the wait that it asks for.
  claim before web.Client.send(_, _, _) {
    (after web.Client.send returned sent {
      any pace.hold_off(wait) returned _ { wait >= pace.wait_asked_by(sent) }
    }) and after pace.hold_off returned _ { pace.wait_for_turn returned true }
  }

  // A whole interval passes between the end of one request and the start of the next. So they reach
  // the device at least that far apart, however long either is on its way.
  claim before web.Client.send(_, _, _) {
    after web.Client.send returned _ { pace.rest(@interval) returned true }
  }

  var progress = @begin(saved) else {
    hand_over(saved, true, save)
    return copy saved
  }

  loop {
    invariant is_all_that_was_read(progress.archive, saved)

    is_finished = progress.is_done()
    hand_over(progress.archive, is_finished, save)
    if is_finished { return progress.archive }
    progress.add_page(@read_page(progress.cursor()))
  }
}

// Returns none if nothing is saved, and the log is empty.
inline fn Device.begin(self, saved: Archive) -> Pager? {
  first = @read_page(pager.first_cursor(saved))
  if saved.records.is_empty() { return pager.start(first) }
  if pager.is_astray(saved, first) { return pager.resume(saved, @read_page(none), first.newest) }
  pager.resume(saved, first, first.newest)
}

// A claim can't name `save` itself.
fn hand_over<E>(archive: Archive, is_finished: Bool, save: fn(Archive, Bool) fails E) {
  save(archive, is_finished)
}
