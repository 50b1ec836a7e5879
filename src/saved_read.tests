import system { FakeDisk }
import tasks
import ./fields { Fields }
import ./sample_archives { archive_of_records }

with Fs, Disk, FileInfo, FileControl = FakeDisk.new()

// The first `size` records of a log that rolls over, and has a gap after each.
fn first_records(size: Int) -> Archive {
  records = List.filled_by(size, i => Record { sequence: 65_534 + 2 * i, event: "event {i}" })
  archive_of_records(records)
}

fn reading_of(size: Int, is_finished: Bool) -> Reading {
  Reading { archive: first_records(size), is_finished }
}

// Does what one run would, whose pages bring the archive to these sizes.
fn save_pages(sizes: [Int], reaches_end: Bool) {
  var (writer, held) = open("f")
  for i, size in sizes {
    writer.save(held, first_records(size), reaches_end and i == sizes.size - 1)
  }
}

test "a file holds every page of every run, and is finished once one reaches its end" {
  save_pages([], false)
  expect load("f") == reading_of(0, false)
  save_pages([2, 4], false)
  expect load("f") == reading_of(4, false) and open("f").1 == first_records(4)
  save_pages([4, 4], true)
  expect load("f") == reading_of(4, true)
  save_pages([5], false)
  expect load("f") == reading_of(5, false)
}

test "a read that adds nothing leaves a finished file as it was" {
  save_pages([2], true)
  bytes = io.read("f")
  save_pages([2, 2], each(false, true))
  expect io.read("f") == bytes
}

test "any event and any fields read back" (event: Text, value: json.Sample) {
  served = fields.parse_any(`{"n":1.50,"x":` + value.tree().json() + `}`)
  var archive = Archive.new()
  archive.add(Record { sequence: 7, event, fields: Fields.of_record(served.root()) })
  var (writer, held) = open("f")
  writer.save(held, archive, true)
  _ = take writer
  expect load("f").archive == archive
}

test "a file that's cut anywhere keeps its whole pages, is unfinished, and can be resumed" {
  save_pages([2], true)
  first_size = io.read("f").size
  save_pages([4], true)
  bytes = io.read("f")
  size = each(0..bytes.size)
  Fs.files["f"] = copy bytes[..size]
  expect load("f") == reading_of(if size < first_size { 0 } else { 2 }, size == first_size)

  save_pages([3], true)
  expect load("f") == reading_of(3, true)
}

test "a torn page is left until there's one to save, and a failed write leaves it unfinished" {
  save_pages([2], true)
  save_pages([4], true)
  _ = Fs.files["f"].pop()
  torn = io.read("f")
  save_pages([2], false)
  expect io.read("f") == torn

  Fs.free_bytes = 0
  expect save_pages([400], true) fails io.Error { reason: :full, .. }
  expect load("f") == reading_of(2, false)
}

test "a file that isn't a saved read, or is damaged, is refused and left as it was" {
  save_pages([2, 4], true)
  var damaged = io.read("f")
  damaged[60] ^= 1
  (bytes, problem) = each(
    (concat(["f"]), Problem.foreign),
    (concat(["Pump 4 trips at night.\nCall back on Monday.\n"]), Problem.foreign),
    (List.filled(4096, u8(0)), Problem.foreign),
    (damaged, Problem.damaged),
  )
  Fs.files["f"] = bytes
  expect load("f") fails BadFile { name: "f", problem }
  expect save_pages([], false) fails BadFile { name: "f", problem }
  expect io.read("f") == bytes
}

test "pages that no read could have accepted are damage, whatever their checksums" {
  counts: List<Int> = each([-1], [65_536], [2, 1], [1, 1], [1, 32_770])
  records = counts.map(sequence => Record { sequence, event: "" })
  text = json.encode(SavedPage { records, is_finished: true })
  Fs.files["f"] = concat([signature, frames.encode(frames.End {}, text).0])
  expect load("f") fails BadFile { name: "f", problem: :damaged }
}

test "a file that's being read into can't be opened again" {
  _held = open("f")
  expect load("f") fails BadFile { name: "f", problem: :in_use }
  expect save_pages([], false) fails BadFile { name: "f", problem: :in_use }
}

test "a read waits for an upload that's loading the file" {
  save_pages([2], false)
  _ = tasks.map_index(2, i => if i == 0 {
    _loading = open_unless_in_use("f")
    _ = tasks.sleep(200ms)
  } else {
    _ = tasks.sleep(100ms)
    save_pages([4], true)
  })

  expect load("f") == reading_of(4, true)
}

test "a later read goes on from the pages of one that failed" {
  var (writer, held) = open("f")
  writer.save(held, first_records(2), false)
  bytes = io.read("f")
  writer.check_and_recover(edit held)
  expect held == first_records(2) and io.read("f") == bytes
}

test "a later read can save again, after a write fails and even its cleanup does" {
  save_pages([2], true)
  is_torn = each(false, true)
  if is_torn {
    save_pages([3], true)
    Fs.files["f"].truncate(Fs.files["f"].size - 1)
    Disk.restart(0)
  }

  var (writer, held) = open("f"), size = 2
  faults: List<Int> = [each(0..8), each(0..3)]
  Fs.failing_changes = faults
  for next in [4, 400] {
    writer.save(held, first_records(next), false) catch _ { break }
    size = next
  }

  Fs.failing_changes = []
  if is_torn and faults == [1, 1] {
    // The library's cleanup stops with a byte added, which it then takes for someone else's change.
    // Only opening the file again gets past that, and a run mustn't let go of its lock.
    expect writer.check_and_recover(edit held) fails io.Error { reason: :changed, .. }
    _ = take writer
    (writer, held) = open("f")
  }

  writer.check_and_recover(edit held)
  expect held == first_records(size)

  writer.save(held, first_records(401), true)
  _ = take writer
  Disk.restart(each(0..4))
  expect load("f") == reading_of(401, true)
}

test "a later read fails if the file has been moved or removed" {
  var (writer, held) = open("f")
  if each(false, true) { io.rename("f", "g") } else { io.remove("f") }
  expect writer.check_and_recover(edit held) fails BadFile { name: "f", problem: :changed }
}

test "a change to any byte is found, even in a torn page, and not once it's undone" {
  save_pages([2, 4], true)
  _ = Fs.files["f"].pop()
  var (writer, held) = open("f")
  if each(false, true) { writer.save(held, first_records(3), false) }
  writer.check_and_recover(edit held)

  at = each(0..io.read("f").size)
  Fs.files["f"][at] ^= 1
  changed = io.read("f")
  expect writer.save(held, first_records(5), true) fails BadFile { name: "f", problem: :changed }
  expect writer.check_and_recover(edit held) fails BadFile { name: "f", problem: :changed }
  expect io.read("f") == changed

  Fs.files["f"][at] ^= 1
  writer.check_and_recover(edit held)
  writer.save(held, first_records(5), true)
  writer.check()
}

test "a later read doesn't go on from pages that have been damaged since they were saved" {
  var (writer, held) = open("f")
  for size in [2, 4] { writer.save(held, first_records(size), false) }
  at = each(0, 60, io.read("f").size - 1)
  Fs.files["f"][at] ^= 1
  expect writer.check_and_recover(edit held) fails BadFile { .. }
}
