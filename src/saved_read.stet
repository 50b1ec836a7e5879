// Keeps a read in a file: a signature, and then a frame of JSON for each page that added to it.
import crc
import io
import json { Json }
import system
import ./archive { Archive, Reading, Record }
import ./frames
import ./pager
import ./sequence

const signature: [u8] = concat([[0x89], "flashpager read 1\n"])

// The records that a page added, and whether a read reached its end with it. They're saved as one,
// so that no stop can come between them.
data SavedPage { records: List<Record>, is_finished: Bool }
SavedPage is Json { is_saved = true }

pub table Problem | message: LogLine {
  foreign         | "it isn't a read that flashpager saved"
  damaged         | "it's damaged"
  in_use          | "another run is reading into it"
  changed         | "it was changed or removed by something else"
}

pub data BadFile { name: Text, problem: Problem }

BadFile is Shown {
  fn text(self) -> LogLine { "{@name}: {@problem.message}" }
}

// Returns what the file holds, to upload it. Its lock is let go at once, so that a slow desk
// doesn't keep a read out.
pub fn load(path: Path) -> Reading {
  claim never uses files except [files.read, io.File.lock]

  bytes = pages_in(open_unless_in_use(path))
    else return Reading { archive: Archive.new(), is_finished: false }
  (reading, _) = parse(path.display(), bytes)
  reading
}

fn open_unless_in_use(path: Path) -> io.File {
  file = io.open(path)
  if file.stat().kind is not :file { fail BadFile { name: file.name, problem: :foreign } }
  file.lock(wait: 0s, shared: true) catch io.Error { reason: :busy, .. } {
    fail BadFile { name: file.name, problem: :in_use }
  }

  file
}

// Returns the bytes after the signature, or none if a run was stopped before it had saved that.
fn pages_in(file: io.File) -> List<u8>? {
  size = file.size()
  head = file.read_exact(0, min(size, signature.size)) else fail file.error(:changed)
  if head == signature {
    return file.read_exact(head.size, size - head.size) else fail file.error(:changed)
  }

  if size > signature.size or not is_torn_signature(head) {
    fail BadFile { name: file.name, problem: :foreign }
  }

  none
}

// A power cut can leave zeros in place of what was being written.
fn is_torn_signature(head: [u8]) -> Bool {
  require head.size <= signature.size

  for i, byte in head {
    if byte != signature[i] and byte != 0 { return false }
  }

  true
}

// Returns what the whole pages of the file `name` hold, and where they end, unless it's damaged.
fn parse(name: Str, bytes: [u8]) -> (Reading, frames.End) fails BadFile {
  claim if succeeds { pager.has_no_long_jump(result.0.archive.records) }
  claim if succeeds { result.1.size <= bytes.size }
  claim if succeeds and result.0.is_finished { result.1.size == bytes.size }

  damaged = BadFile { name, problem: :damaged }
  (texts, end) = frames.split(bytes) catch _ { fail damaged }
  var archive = Archive.new(), is_finished = false
  for text in texts {
    page = json.decode_saved<SavedPage>(text) catch _ { fail damaged }
    for record in page.records {
      if not can_follow(archive, record) { fail damaged }
      archive.add(record) catch _ { fail damaged }
    }

    is_finished = page.is_finished
  }

  (Reading { archive, is_finished: is_finished and end.size == bytes.size }, end)
}

// Whether a read could have accepted `record` next.
fn can_follow(archive: Archive, record: Record) -> Bool {
  last = archive.records.last() else return 0 <= record.sequence < sequence.modulus
  last.sequence < record.sequence <= last.sequence + sequence.half
}

// The bytes after a file's whole pages, which are a torn page if there are any. A write that fails
// leaves them unknown.
type Tail = known(List<u8>) | unknown

// A file that's being read into, which no other run can use until this is dropped. It holds
// `record_count` records, unless another program has changed it, which `check` finds out.
pub type Writer {
  path: Path,
  log: io.Appender,
  end: frames.End,
  checksum: u64,  // of the file's bytes, up to the end of its whole pages
  tail: Tail,
  pub readonly record_count: Size,
  is_finished: Bool,
}

// Opens the file for a read, or creates it, and returns the records that it holds.
pub fn open(path: Path) -> (Writer, Archive) {
  claim if succeeds {
    result.0.record_count == result.1.records.size and pager.has_no_long_jump(result.1.records)
  }

  var log = open_to_append(path)
  bytes = pages_in(log.file)
  pages: [u8] = bytes else []
  (reading, end) = parse(path.display(), pages)

  if bytes is none {
    log.cut_to(0)
    log.add(signature)
  }

  // Until its first write, the log would take a touch for a change.
  log.add([])

  // A run that was killed may have left its last page unsynced.
  log.sync()

  Reading { archive, is_finished } = take reading
  writer = Writer {
    path,
    log,
    end,
    checksum: crc.crc64(crc.crc64(0, signature), pages[..end.size]),
    tail: :known(copy pages[end.size..]),
    record_count: archive.records.size,
    is_finished,
  }

  (writer, archive)
}

fn open_to_append(path: Path) -> io.Appender {
  io.open_appender(path, wait: 0s) catch io.Error { reason: :busy, .. } {
    // If it's only locked by an upload, that's for a moment, though another read may get in first.
    _ = open_unless_in_use(path)
    io.open_appender(path, wait: 5s) catch io.Error { reason: :busy, .. } {
      fail BadFile { name: path.display(), problem: :in_use }
    }
  }
}

fn Writer.pages_end(self) -> Int { signature.size + @end.size }

fn Writer.bad_file(self, problem: Problem) -> BadFile { BadFile { name: @log.file.name, problem } }

// Fails if another program has changed the file's bytes, or its name no longer leads to it. It's
// all read back, since a change can keep the size and the time, and a touch is harmless.
pub fn Writer.check(self) {
  claim never uses files except [files.read]

  var checksum: u64 = 0
  @log.file.read_with(max_bytes: @pages_end(), piece => checksum = crc.crc64(checksum, piece))
  if checksum != @checksum { fail @bad_file(:changed) }

  if @tail is :known(tail) {
    if @log.file.size() != @pages_end() + tail.size { fail @bad_file(:changed) }
    if @log.file.read_exact(@pages_end(), tail.size) != tail { fail @bad_file(:changed) }
  }

  named = io.stat(@path) else fail @bad_file(:changed)
  if not named.is_same_file(@log.file.stat()) { fail @bad_file(:changed) }
}

// Checks the file before a later read, and recovers from any failure of the one before. `held` is
// what the file was last known to hold. It's loaded again if a read added to that and then failed.
pub fn Writer.check_and_recover(edit self, edit held: Archive) {
  proved require pager.has_no_long_jump(held.records)
  claim pager.has_no_long_jump(held.records)

  // Nothing that was known is lost, and nothing is added to the file.
  claim held.records.starts_with(old held.records) and @record_count == old @record_count
  claim if succeeds { held.records.size == @record_count }
  claim held == old held or any parse returned parsed { parsed.0.archive == held }
  claim io.Appender.add never called

  // A file that something else has changed is left as it is.
  claim before io.Appender.cut_to(_, _) { Writer.check returned _ }

  @check()
  @undo_failed_write()
  if held.records.size != @record_count { held = @reload(held) }
}

// After a failed write, the log takes nothing more until it's cut back. If none failed, this leaves
// the file as it is.
fn Writer.undo_failed_write(edit self) {
  @log.cut_to(@log.synced_size)
  @log.sync()
  if @tail is :unknown {
    bytes = @log.file.read_exact(@pages_end(), @log.size - @pages_end()) else return
    @tail = :known(bytes)
  }
}

// Returns the file's records, which have to be as many as were saved, and to begin with `held`.
fn Writer.reload(self, held: Archive) -> Archive {
  bytes = pages_in(@log.file) else fail @bad_file(:damaged)
  (reading, end) = parse(@log.file.name, bytes)
  records = reading.archive.records
  if end != @end or records.size != @record_count or not records.starts_with(held.records) {
    fail @bad_file(:damaged)
  }

  reading.archive
}

// Puts the records of `archive` that the file doesn't have yet on disk. If there are none, a
// finished file stays finished. `held` is what the file held when this read began.
pub fn Writer.save(edit self, held: Archive, archive: Archive, is_finished: Bool) {
  require @record_count <= archive.records.size
  claim @record_count == if succeeds { archive.records.size } else { old @record_count }

  // What's written is one page, of just the new records, and it's synced.
  claim frames.encode.calls.size <= 1
  claim before frames.encode(_, text) {
    any page: SavedPage {
      json.spells(text, page)
        and page.records == archive.records[old @record_count..]
        and page.is_finished == is_finished
    }
  }

  claim before io.Appender.add(_, added) {
    any frames.encode returned encoded { added == encoded.0 or added == encoded.0[1..] }
  }

  claim if succeeds
      and (archive.records.size > old @record_count or (is_finished and not old @is_finished)) {
    io.Appender.add returned _ and after io.Appender.add returned _ { io.Appender.sync returned _ }
  }

  records = archive.records[@record_count..]
  if records.is_empty() and (@is_finished or not is_finished) { return }

  // The file may have been changed while the read was waiting for the device. A check for every
  // page would take too long.
  is_first_write = @record_count == held.records.size
  if is_first_write { @check() }

  (frame, end) = frames.encode(@end, json.encode(SavedPage { records, is_finished }))
  start = @pages_end()
  @tail = :unknown
  if @log.size > start {
    // A torn page is replaced. Its first byte stays, or a stop just now could leave the file
    // looking finished. The cut is synced, or a power cut could leave the rest behind the new page.
    @log.cut_to(if @log.file.read_exact(start, 1) == frame[..1] { start + 1 } else { start })
    @log.sync()
  }

  @log.add(frame[@log.size - start..])
  @log.sync()
  @checksum = crc.crc64(@checksum, frame)
  @tail = :known([])
  (@end, @record_count, @is_finished) = (end, archive.records.size, is_finished)
}

// Returns what to say of a read that failed with `cause`, which is `disk_error` if the disk gave
// it. Whatever stopped the read, the records of a file that has been changed can't be counted.
pub fn Writer.explain_failure(self, cause: LogLine, disk_error: io.Error?) -> LogLine {
  if @was_changed(disk_error) { return "{@bad_file(:changed)}" }
  "{cause}. {holdings(@path, @record_count)}"
}

// Whether another program has changed or removed the file. It's false if the disk can't tell.
fn Writer.was_changed(self, disk_error: io.Error?) -> Bool {
  // A write can find bytes added to the tail, which is then unknown, so `check` would miss them.
  if disk_error?.reason is some(:changed) { return true }

  @check() catch e { return e is BadFile(_) }
  false
}

pub fn holdings(path: Path, record_count: Int) -> LogLine {
  "{path.display()} holds {system.unquoted_line(record_count.with_noun("record"))}"
}
