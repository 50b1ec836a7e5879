import system { FakeDisk }
import tasks
import ./fields { Fields }

with Fs, Disk, FileInfo, FileControl = FakeDisk.new()

fn archive_of(size: Int) -> Archive {
  var archive = Archive.new()
  for i in 0..size {
    archive.add(Record { sequence: 65_534 + 2 * i, event: "event {i}" })
  }

  archive
}

fn reading_of(size: Int, is_finished: Bool) -> Reading {
  Reading { archive: archive_of(size), is_finished }
}

// Does what one run would, whose pages bring the archive to these sizes.
fn save_pages(sizes: [Int], reaches_end: Bool) {
  var (writer, _) = open("f")
  for i, size in sizes {
    writer.save(archive_of(size), reaches_end and i == sizes.size - 1)
  }
}

test "a file holds every page of every run, and is finished once one reaches its end" {
  save_pages([], false)
  expect load("f") == reading_of(0, false)
  save_pages([2, 4], false)
  expect load("f") == reading_of(4, false) and open("f").1 == archive_of(4)
  save_pages([4, 4], true)
  expect load("f") == reading_of(4, true)
  save_pages([5], false)
  expect load("f") == reading_of(5, false)
}

test "a read that adds nothing leaves a finished file as it was" {
  save_pages([2], true)
  bytes = io.read("f")
  save_pages([2, 2], each(false, true))
  expect io.read("f") == bytes
}

test "any event and any fields read back" (event: Text, value: json.Sample) {
  served = fields.parse_any(`{"n":1.50,"x":` + value.tree().json() + `}`)
  var archive = Archive.new()
  archive.add(Record { sequence: 7, event, fields: Fields.of_record(served.root()) })
  var (writer, _) = open("f")
  writer.save(archive, true)
  _ = take writer
  expect load("f").archive == archive
}

test "a file that's cut anywhere keeps its whole pages, is unfinished, and can be resumed" {
  save_pages([2], true)
  first_size = io.read("f").size
  save_pages([4], true)
  bytes = io.read("f")
  size = each(0..bytes.size)
  Fs.files["f"] = copy bytes[..size]
  expect load("f") == reading_of(if size < first_size { 0 } else { 2 }, size == first_size)

  save_pages([3], true)
  expect load("f") == reading_of(3, true)
}

test "a torn page is left until there's one to save, and a failed write leaves it unfinished" {
  save_pages([2], true)
  save_pages([4], true)
  _ = Fs.files["f"].pop()
  torn = io.read("f")
  save_pages([2], false)
  expect io.read("f") == torn

  Fs.free_bytes = 0
  expect save_pages([400], true) fails io.Error { reason: :full, .. }
  expect load("f") == reading_of(2, false)
}

test "a file that isn't a saved read, or is damaged, is refused and left as it was" {
  save_pages([2, 4], true)
  var damaged = io.read("f")
  damaged[60] ^= 1
  (bytes, problem) = each(
    (concat(["f"]), Problem.foreign),
    (concat(["Pump 4 trips at night.\nCall back on Monday.\n"]), Problem.foreign),
    (List.filled(4096, u8(0)), Problem.foreign),
    (damaged, Problem.damaged),
  )
  Fs.files["f"] = bytes
  expect load("f") fails BadFile { name: "f", problem }
  expect save_pages([], false) fails BadFile { name: "f", problem }
  expect io.read("f") == bytes
}

test "pages that no read could have accepted are damage, whatever their checksums" {
  counts: List<Int> = each([-1], [65_536], [2, 1], [1, 1], [1, 32_770])
  records = counts.map(sequence => Record { sequence, event: "" })
  text = json.encode(SavedPage { records, is_finished: true })
  Fs.files["f"] = concat([signature, frames.encode(frames.End {}, text).0])
  expect load("f") fails BadFile { name: "f", problem: :damaged }
}

test "a file that's being read into can't be opened again" {
  _held = open("f")
  expect load("f") fails BadFile { name: "f", problem: :in_use }
  expect save_pages([], false) fails BadFile { name: "f", problem: :in_use }
}

test "a read waits for an upload that's loading the file" {
  save_pages([2], false)
  _ = tasks.map_index(2, i => if i == 0 {
    _loading = open_unless_in_use("f")
    _ = tasks.sleep(200ms)
  } else {
    _ = tasks.sleep(100ms)
    save_pages([4], true)
  })

  expect load("f") == reading_of(4, true)
}
