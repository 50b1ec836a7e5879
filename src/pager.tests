import ./sample_archives { archive_of_counts }

// A page of the records with these true counts, from a log whose newest record is `newest`.
fn page_of(counts: [Int], newest: Int) -> Page {
  Page {
    newest: u16(newest % 65_536),
    records: counts.map(count => Entry { seq: u16(count % 65_536), event: "event {count}" }),
  }
}

fn after_first_page(counts: [Int], newest: Int) -> Pager {
  start(page_of(counts, newest)) else panic("the log isn't empty")
}

// The device serves the same first page again, if it's asked to.
fn started(counts: [Int], newest: Int) -> Pager {
  var pager = after_first_page(counts, newest)
  if pager.cursor() is none { pager.add_page(page_of(counts, newest)) }
  pager
}

fn Pager.counts(self) -> List<Int> { @archive.records.map(record => record.sequence) }

test "an empty log has nothing to page" { expect start(Page { newest: none, records: [] }) is none }

test "overlapping pages are joined across a rollover" {
  var pager = started([65_533, 65_534, 65_535], newest: 65_537)
  expect not pager.is_done() and pager.cursor() == 65_535

  pager.add_page(page_of([65_535, 65_536], newest: 65_537))
  expect not pager.is_done() and pager.cursor() == 0

  pager.add_page(page_of([65_535, 65_536, 65_537], newest: 65_537))
  expect pager.is_done() and pager.counts() == [65_533, 65_534, 65_535, 65_536, 65_537]
}

test "paging stops at the record that was newest when it began" {
  var pager = started([1, 2], newest: 3)
  pager.add_page(page_of([3, 4], newest: 900))
  expect pager.is_done() and pager.counts() == [1, 2, 3, 4]
}

test "paging stops even if that record has been overwritten" {
  var pager = started([1, 2], newest: 3)
  pager.add_page(page_of([50, 51], newest: 52))
  expect pager.is_done() and pager.counts() == [1, 2, 50, 51]
}

test "a log of a whole lap isn't taken for one that's been read" {
  expect not started([7, 8], newest: 7 + 65_535).is_done()
}

test "a log that seems to hold half a lap or less is asked for its oldest records again" {
  expect after_first_page([7, 8], newest: 7 + 32_767).cursor() is none
  expect after_first_page([7, 8], newest: 7 + 32_768).cursor() == 8

  var pager = after_first_page([7, 8], newest: 8)
  expect not pager.is_done()
  pager.add_page(page_of([7, 8], newest: 8))
  expect pager.is_done() and pager.counts() == [7, 8]
}

test "a log that only seemed short is refused" {
  var pager = after_first_page([7, 8], newest: 8 + 65_536)
  expect pager.add_page(page_of([9, 10], newest: 8 + 65_536)) fails :out_of_step(9)
  expect not pager.is_done()
}

test "a log that begins after its goal is asked for what follows a number before its oldest" {
  var pager = after_first_page([7, 8], newest: 8)
  pager.add_page(page_of([9, 10], newest: 10))
  expect not pager.is_done() and pager.cursor() == 7

  if each(false, true) {
    // A whole lap has that number. Even the same event as before doesn't hide that.
    expect pager.add_page(page_of([8, 9], newest: 10)) fails :out_of_step(8)
    expect not pager.is_done()
  } else {
    pager.add_page(page_of([9, 10], newest: 10))
    expect pager.is_done() and pager.counts() == [7, 8, 9, 10]
  }
}

test "a page with no records doesn't show that a log is short" {
  var pager = after_first_page([7, 8], newest: 8)
  expect pager.add_page(page_of([], newest: 8)) fails :nothing_new
}

test "a jump of 32768 is followed, and a longer one is refused" {
  var pager = started([1, 2], newest: 3)
  pager.add_page(page_of([32_770], newest: 32_772))
  expect pager.counts() == [1, 2, 32_770]

  pager = started([1, 2], newest: 3)
  expect pager.add_page(page_of([32_771], newest: 32_773)) fails :out_of_step(32_771)
}

test "a record from the next lap isn't taken for the one that it overwrote" {
  var pager = started([1, 2], newest: 60_000)
  expect pager.add_page(page_of([65_539, 65_540], newest: 65_600)) fails :out_of_step(3)
}

test "a log that starts again is refused" {
  var pager = started([500, 501], newest: 900)
  expect pager.add_page(page_of([0, 1], newest: 1)) fails :out_of_step(0)
}

test "a page that gets no further is refused" {
  var pager = started([1, 2], newest: 9)
  expect pager.add_page(page_of(each([], [1, 2]), newest: 9)) fails :nothing_new
  expect start(page_of([], newest: 9)) fails :nothing_new
}

test "a page that contradicts itself or an earlier one is refused" {
  expect start(page_of([1, 3, 2], newest: 9)) fails :conflict(2)
  expect start(page_of([1, 2, 3], newest: 2)) fails :out_of_step(3)
  expect start(Page { ..page_of([1], newest: 1), newest: none }) fails :no_newest

  var pager = started([1, 2], newest: 9)
  rewritten = Page { newest: 9, records: [Entry { seq: 2, event: "other" }] }
  expect pager.add_page(rewritten) fails :conflict(2)
  expect pager.add_page(Page { newest: none, records: [] }) fails :no_newest
}

fn resumed(saved: [Int], page: Page) -> Pager {
  resume(archive_of_counts(saved), page, page.newest)
}

test "a read begins with the page that follows the record before the last that was saved" {
  expect first_cursor(archive_of_counts(each([], [7]))) is none
  expect first_cursor(archive_of_counts([65_535, 65_536, 65_537])) == 0
  expect first_cursor(archive_of_counts([1, 2, 50])) == 2
}

test "a resumed read carries the counts on, and asks for its first page again" {
  page = page_of([65_537, 65_538], newest: 65_539)
  var pager = resumed([65_535, 65_536, 65_537], page)
  expect pager.goal == 65_539 and pager.cursor() == 0

  pager.add_page(page)
  expect not pager.is_done() and pager.cursor() == 2

  pager.add_page(page_of([65_539], newest: 65_600))
  expect pager.is_done() and pager.counts() == [65_535, 65_536, 65_537, 65_538, 65_539]
}

test "a resumed read with over half a lap to go needs no check" {
  expect resumed([1, 2], page_of([2, 3], newest: 2 + 32_767)).cursor() == 1
  expect resumed([1, 2], page_of([2, 3], newest: 2 + 32_768)).cursor() == 3
}

test "a log that lacks the last record, or has another under its number, isn't resumed" {
  fields = Fields.of_record(fields.parse_any(`{"x":1}`).root())
  page = each(
    page_of([3, 4], newest: 4),
    page_of([65_538, 65_539], newest: 65_539),
    Page { newest: 2, records: [Entry { seq: 2, event: "event 2", fields }] },
    Page { newest: 3, records: [Entry { seq: 3, event: "event 2" }] },
    Page { newest: none, records: [] },
  )
  expect resumed([1, 2], page) fails :last_record_gone
}

test "a resumed log that only seemed to have little that's new is refused" {
  var pager = resumed([1, 2], page_of([2, 3], newest: 3 + 65_536))
  expect pager.add_page(page_of([65_538, 65_539], newest: 3 + 65_536)) fails :conflict(2)
  expect not pager.is_done()
}

test "a resumed log that's overwritten after its first page gets a gap" {
  var pager = resumed([1, 2], page_of([2, 3], newest: 5))
  pager.add_page(page_of([8, 9], newest: 11))
  expect pager.is_done() and pager.counts() == [1, 2, 3, 8, 9]
}

test "a page is astray if it lacks the last record, and the cursor's number has been used again" {
  expect is_astray(archive_of_counts([1, 2]), page_of([], newest: 65_537))
  expect is_astray(archive_of_counts([1, 9]), page_of([65_538], newest: 65_540))
  expect not is_astray(archive_of_counts([1, 2]), page_of([2, 3], newest: 65_537))
  expect not is_astray(archive_of_counts([1, 2]), page_of([3, 4], newest: 65_536))
  expect not is_astray(archive_of_counts([2]), page_of([], newest: 65_537))
}

test "after a page that was astray, the goal is still that page's newest" {
  pager = resume(archive_of_counts([1, 9]), page_of([9, 10], newest: 65_542), u16(4))
  expect pager.goal == 65_540 and pager.cursor() == 10
}
