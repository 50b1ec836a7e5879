// Reads of a scripted device, both new and resumed, checked against its true counts.
import client
import fake_net
import test_peers { response_steps }
import ./archive { Gap, Record }
import ./fake_flash { Flash, event_of }
import ./sample_archives { archive_of_counts }
import ./scripted_device { Save, Small, read_flash, read_from }

with fake_net, Http = client.new_pool(quiet: true)

test "a device that rolls over and overwrites records between requests" {
  var flash = Flash { oldest: 65_528, size: 14, page_size: 3, overlap: 1, writes: [0, 0, 10] }
  outcome = read_flash(edit flash)
  expect outcome.paths() == ["/log", "/log", "/log?after=65530", "/log?after=65533", "/log?after=4"]
  expect outcome.counts() == [
    65_528, 65_529, 65_530, 65_531, 65_532, 65_533, 65_538, 65_539, 65_540, 65_541, 65_542, 65_543,
  ]
  expect outcome.archive?.gaps() == [Gap { first: 65_534, last: 65_537, size: 4 }]
}

test "a log that grows faster than it's read is read to where it first ended" {
  var flash = Flash { oldest: 65_533, size: 5, room: 900, page_size: 2, writes: [50, 50, 50, 50] }
  outcome = read_flash(edit flash)
  expect outcome.counts() == [65_533, 65_534, 65_535, 65_536, 65_537, 65_538]
  expect outcome.archive?.gaps() == []
}

test "a log that fills up as it's read only loses what didn't fit" {
  var flash = Flash { oldest: 0, size: 6, room: 10, page_size: 2, writes: [13] }
  outcome = read_flash(edit flash)
  expect outcome.counts() == [0, 1, 3, 4, 5, 6]
  expect outcome.archive?.gaps() == [Gap { first: 2, last: 2, size: 1 }]
}

test "an empty log takes one request" {
  var flash = Flash { oldest: 0, size: 0 }
  outcome = read_flash(edit flash)
  expect outcome.counts() == [] and outcome.requests.size == 1
}

type Burst = few(Small) | idle | flood(Small)

// A flood comes close to the longest jump that can be followed.
table record_count(burst: Burst) -> Int {
  :few(n)   => n
  :idle     => 0
  :flood(n) => 32_768 - n
}

// Reads the log, and checks the outcome against the device's own counts.
fn expect_true_read(edit flash: Flash) {
  oldest = flash.oldest
  newest = flash.oldest + flash.size - 1 + (flash.writes_in_page.first() else 0)
  outcome = read_flash(edit flash)
  expect outcome.pauses_ms().all(pause => pause >= 500)
  if flash.has_outrun_reader {
    expect outcome.archive is none
    return
  }

  served = Set.of(flash.served).keys().sorted()
  whole_laps = oldest - oldest % 65_536
  expect outcome.archive?.records
    == served.map(count => Record { sequence: count - whole_laps, event: event_of(count) })
  expect served[0] == oldest and served[served.size - 1] >= newest
}

test "the archive has just what the device served" (
  laps: u8,
  before_rollover: Small,
  pages: Small,
  page_size: Small,
  overlap: Small,
  bursts: List<Burst>,
) {
  oldest = (Int(laps) + 1) * 65_536 - before_rollover
  size = pages * page_size + 1
  writes = bursts.map(record_count)
  var flash = Flash { oldest, size, page_size, overlap: overlap - 1, writes }
  expect_true_read(edit flash)
  expect not flash.has_outrun_reader
}

test "a log that grows is read truly, and only refused if 16 bits can't follow it" (
  before_rollover: Small,
  size: Small,
  room: List<Burst>,
  page_size: Small,
  overlap: Small,
  bursts: List<Burst>,
  bursts_in_page: List<Burst>,
) {
  // A flood in the first page is part of what has to be read, so it takes larger pages.
  scale = if bursts_in_page is [:flood(_), ..] { 1000 } else { 1 }
  var flash = Flash {
    oldest: 65_536 - before_rollover,
    size,
    room: min(room.sum(record_count), 65_536 - size),
    page_size: page_size * scale,
    overlap: overlap - 1,
    writes: bursts.map(record_count),
    writes_in_page: bursts_in_page.map(record_count),
  }

  expect_true_read(edit flash)
}

test "a device that has given the cursor's number to a newer record gives no archive" {
  var flash = Flash {
    oldest: 65_535,
    size: 4,
    room: 32_767,
    page_size: 1,
    writes: [32_767, 32_767],
  }

  expect read_flash(edit flash).archive is none
}

// With 4 writes, the first page of this log looks just like the only page of a log of 4 records.
test "a log near a whole lap, whose first page is overwritten as it's served, gives no archive" {
  spare = each(0, 3)
  var flash = Flash {
    oldest: 65_530,
    size: 65_536 - spare,
    overlap: each(0, 1),
    writes_in_page: [spare + each(1, 3, 4, 5, 12, 32_768 - spare), each(0, 3)],
  }

  expect read_flash(edit flash).archive is none
}

test "a log near a whole lap is read whole, if no number is used again while it's in a page" {
  var flash = Flash { oldest: 65_530, size: 65_533, page_size: 8000, writes_in_page: [3, 7000] }
  expect_true_read(edit flash)
  expect not flash.has_outrun_reader
}

test "a log near a whole lap is read truly or refused, whenever it's written to" (
  spare: Burst,
  page_size: Small,
  bursts: List<Burst>,
  bursts_in_page: List<Burst>,
) {
  var flash = Flash {
    oldest: 65_530,
    size: 65_536 - record_count(spare),
    page_size: page_size * 1000,
    writes: bursts.map(record_count),
    writes_in_page: bursts_in_page.map(record_count),
  }

  expect_true_read(edit flash)
}

test "a log whose first page hides a lap gives no archive, however busy it is afterward" (
  spare: Small,
  page_size: Small,
  overlap: Small,
  first_burst: Small,
  bursts: List<Burst>,
  bursts_in_page: List<Burst>,
) {
  var flash = Flash {
    oldest: 65_530,
    size: 65_537 - spare,
    page_size,
    overlap: overlap - 1,
    writes: bursts.map(record_count),
    writes_in_page: [spare - 1 + first_burst] + bursts_in_page.map(record_count),
  }

  expect read_flash(edit flash).archive is none
}

test "a short log whose first two pages are those of an outrun lap is read" {
  var whole = Flash { oldest: 0, size: 65_536, writes_in_page: [4, 4] }
  var short = Flash { oldest: 0, size: 4, writes: [4] }
  for _ in 0..2 { expect whole.serve(none) == short.serve(none) }

  short = Flash { oldest: 0, size: 4, writes: [4] }
  outcome = read_flash(edit short)
  expect outcome.paths() == ["/log", "/log", "/log?after=2"]
  expect outcome.counts() == [0, 1, 2, 3, 4, 5, 6, 7]
}

test "a whole lap that's outrun in each of its first two pages gives no archive" {
  page_size = each(1, 4)
  var flash = Flash { oldest: 0, size: 65_536, page_size, writes_in_page: [page_size, page_size] }
  expect read_flash(edit flash).archive is none
}

test "a device that ignores the cursor isn't paged forever" {
  var flash = Flash { oldest: 1, size: 8 }
  outcome = read_from((_, _) => response_steps(0, 200, flash.serve(none)))
  expect outcome.archive is none and outcome.requests.size == 3
}

fn counts_in(from: Int, to: Int) -> List<Int> { List.filled_by(to - from, i => from + i) }

test "each accepted page is handed over, and only the last as finished" {
  var flash = Flash { oldest: 1, size: 8 }
  expect read_flash(edit flash).saves.map(save => (save.records, save.is_finished))
    == [(4, false), (4, false), (8, true)]

  flash = Flash { oldest: 1, size: 0 }
  expect read_flash(edit flash).saves == [Save { records: 0, is_finished: true }]
}

test "a resumed read doesn't page through the saved records" {
  var flash = Flash { oldest: 65_500, size: 42 }
  outcome = read_flash(edit flash, archive_of_counts(counts_in(65_500, 65_537)))
  expect outcome.paths() == ["/log?after=65535", "/log?after=65535", "/log?after=3"]
  expect outcome.counts() == counts_in(65_500, 65_542)
}

test "a last record that's the oldest of a whole lap is found, though its cursor is taken" {
  before_last = each(9, 1)
  var flash = Flash { oldest: 10, size: 65_536, page_size: 8192, overlap: each(0, 2) }
  outcome = read_flash(edit flash, archive_of_counts([before_last, 10]))
  expect outcome.paths()[..2] == ["/log?after={before_last}", "/log"]
  expect outcome.counts() == [before_last] + counts_in(10, 65_546)
}

test "a last record that's overwritten while its cursor is found to be taken is gone" {
  var flash = Flash { oldest: 65_531, size: 65_536, page_size: 1000, writes: [each(1, 32_767)] }
  outcome = read_flash(edit flash, archive_of_counts([65_530, 65_531]))
  expect outcome.paths() == ["/log?after=65530", "/log"]
  expect outcome.archive is none and outcome.saves.is_empty()
}

test "a resumed read whose first page hides a lap is never saved as finished" (
  page_size: Small,
  burst: Small,
  bursts: List<Burst>,
  bursts_in_page: List<Burst>,
) {
  size = each(65_535, 40_000)
  var flash = Flash {
    oldest: 10,
    size,
    page_size,
    writes: bursts.map(record_count),
    writes_in_page: [65_535 - size + page_size + burst] + bursts_in_page.map(record_count),
  }

  outcome = read_flash(edit flash, archive_of_counts(each([10], [9, 10])))
  expect outcome.archive is none and outcome.saves.all(save => not save.is_finished)
}

test "a read is resumed truly if the log has its last record, and otherwise saves nothing" (
  saved_size: Small,
  room: List<Burst>,
  written: List<Burst>,
  page_size: Small,
  overlap: Small,
  bursts: List<Burst>,
) {
  saved = counts_in(65_530, 65_530 + saved_size)
  last = saved[saved.size - 1]
  var flash = Flash {
    oldest: 65_530,
    size: saved_size + 2,
    room: min(room.sum(record_count), 65_534 - saved_size),
    page_size: page_size * if written.any(burst => burst is :flood(_)) { 1000 } else { 1 },
    overlap: overlap - 1,
    writes: bursts.map(record_count),
  }

  flash.write(written.sum(record_count))
  newest = flash.newest()

  // If a newer record has the first cursor's number, only the second request can find the last.
  is_cursor_taken = saved_size > 1 and newest >= last - 1 + 65_536
  lost_meanwhile = if is_cursor_taken { flash.writes.first() else 0 } else { 0 }
  was_there = flash.oldest + lost_meanwhile <= last
  outcome = read_flash(edit flash, archive_of_counts(saved))
  if not was_there {
    expect outcome.archive is none and outcome.saves.is_empty()
  } else if flash.has_outrun_reader {
    expect outcome.archive is none
  } else {
    counts = Set.of(saved + flash.served).keys().sorted()
    expect outcome.archive == archive_of_counts(counts) and counts[counts.size - 1] >= newest
  }
}
