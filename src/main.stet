// flashpager --device URL [--file FILE] [--interval DURATION] CASE
// flashpager --device URL --file FILE [--interval DURATION]
// flashpager --device URL --file FILE [--interval DURATION] --reads N --every DURATION [CASE]
// flashpager --file FILE [--partial] CASE
//
// Reads a device's flash log, and uploads it to a support case, at once or by way of a file.
// DESK_URL says where the support desk is, and DESK_TOKEN is its token.
import cli
import error
import io
import settings
import tasks
import ./archive { Archive, Reading }
import ./desk { Desk }
import ./device { Device }
import ./pace { Turns }
import ./pager
import ./report
import ./saved_read

// Uploads a device's flash log to a support case, or saves it to upload later.
data Options {
  case_id: CaseId?,                 // the support case to upload to
  device: cli.Setting?,             // the address of the device to read
  file: cli.File?,                  // where the read is kept, to be resumed or uploaded
  partial: Bool,                    // upload FILE even if its read is unfinished
  interval: pace.Interval = 500ms,  // the least time between two requests to the device
  reads: ReadCount?,                // how many reads to make into FILE
  period: pace.Interval?,           // the time from the start of one read to the start of the next
}
  where not partial or device is none, "--partial can't be used with --device",
    not partial or (file is not none and case_id is not none), "--partial needs --file and CASE",
    reads is none or period is not none, "--reads needs --every",
    period is none or reads is not none, "--every needs --reads",
    file is not none or device is not none, "--file or --device is needed",
    reads is none or device is not none, "--reads and --every need --device",
    reads is none or file is not none, "--reads and --every need --file",
    file is not none or case_id is not none, "--file or CASE is needed",
    device is not none or case_id is not none, "--device or CASE is needed"

Options is cli.Cli {
  case_id as "CASE", device as "--device URL", file as "--file FILE", period as "--every"
}

type CaseId = Text where not it.is_blank(), "can't be blank"
type ReadCount = Int where 1 <= it <= 10_000

// The ways that a run can fail.
table Trouble | exit_code: u8 | message: LogLine {
  unread      | 1             | "nothing was uploaded, as the log couldn't be read"
  stopped     | 1             | "the read didn't finish"
  unfinished  | 1             | "nothing was uploaded, as the read is unfinished"
  bad_setting | 2             | "can't start"
  refused     | 3             | "the archive wasn't uploaded"
  unconfirmed | 4             | "the desk didn't confirm the upload, so check the case before you try again"
}

type Failure { trouble: Trouble, cause: LogLine }

// Prints the message, and returns the exit code.
fn Failure.report(self) -> u8 {
  io.report(@trouble.exit_code, "flashpager: {@trouble.message}: {@cause}")
}

// Returns the device if there's one to read, and the desk if there's a case to upload to.
fn connect(options: Options) -> (Device?, Desk?) {
  var source: Device? = none
  if options.device is some(address) {
    url = settings.parse_url(address.setting())
      else fail error.other("--device must be an http or https URL")
    source = device.at(url, options.interval)
  }

  (source, if options.case_id is none { none } else { desk.from_env() })
}

// What's uploaded is the archive of the last read, which finished, or else just what a file holds,
// with its own mark. It's only uploaded once.
claim before Desk.upload(_, _, uploaded, _) {
  not Desk.upload called
    and if Device.read_log called {
      uploaded.is_finished
        and read_into never failed
        and last Device.read_log returned whole
        and whole == uploaded.archive
    } else {
      any saved_read.load returned loaded { loaded == uploaded }
    }
}

// Those two are all that the program does on the network, and these are all that it does to files.
claim never uses network except [Device.read_log, Desk.upload]

claim never uses files except [
  saved_read.load,
  saved_read.open,
  saved_read.Writer.check,
  saved_read.Writer.check_and_recover,
  saved_read.Writer.save,
]

fn read_whole(source: Device) -> Archive {
  source.read_log(Archive.new(), (_, _) => {}) catch e {
    fail Failure { trouble: :unread, cause: "{e}" }
  }
}

// Makes that many reads, each `period` after the one before began, and holds the file throughout.
// If the last read fails, so does this. An earlier one's failure is only printed.
fn read_into(
  path: Path,
  source: Device,
  reads: ReadCount,
  period: Duration,
  prints_last_receipt: Bool,
) -> Archive {
  // Each read goes on from just what the file holds.
  claim saved_read.open.calls.size <= 1
  claim before Device.read_log(_, from, _) {
    if wait_until called {
      last saved_read.Writer.check_and_recover(_, held) returned _ and held == from
    } else {
      any saved_read.open returned opened { opened.1 == from }
    }
  }

  // Once the file is open, no read is skipped, whichever fail. There's no wait after the last.
  claim saved_read.open failed _
    or (wait_until.calls.size == reads - 1
      and saved_read.Writer.check_and_recover.calls.size == reads - 1)
  claim before saved_read.Writer.check_and_recover(_, _) {
    after Device.read_log returned _ { wait_until returned _ }
  }

  claim before wait_until(_) {
    Device.read_log called
      and after saved_read.Writer.check_and_recover returned _ { Device.read_log called }
  }

  // It only succeeds if the last read does, and no record of an earlier one is lost or changed.
  claim if succeeds {
    last Device.read_log returned whole
      and whole == result
      and (after wait_until returned _ { Device.read_log returned _ })
      and (every Device.read_log returned earlier { result.records.starts_with(earlier.records) })
      and every saved_read.open returned opened { result.records.starts_with(opened.1.records) }
  }

  // A receipt is only for a read that has just finished.
  claim before print_saved(archive) { last Device.read_log returned whole and archive == whole }

  // A read only counts if the file is found intact after it.
  claim before print_saved(_) { is_last_read_checked() }
  claim if succeeds { is_last_read_checked() }

  var (file, saved) = saved_read.open(path) catch e {
    fail Failure { trouble: :bad_setting, cause: "{e}" }
  }

  for number in 1..reads {
    invariant wait_until.calls.size == number - 1
    invariant saved_read.Writer.check_and_recover.calls.size == max(number - 2, 0)
    invariant every saved_read.open returned opened {
      saved.records.starts_with(opened.1.records) and (number > 1 or saved == opened.1)
    }

    invariant every Device.read_log returned earlier { saved.records.starts_with(earlier.records) }

    next_due = Clock.monotonic() + period
    {
      read_once(edit file, edit saved, source, is_first: number == 1)
      print_saved(saved)
    } catch failure {
      _ = failure.report()
    }

    wait_until(next_due)
  }

  read_once(edit file, edit saved, source, is_first: reads == 1)

  // The file is let go first, so that whoever sees the last receipt can use it.
  _ = take file
  if prints_last_receipt { print_saved(saved) }
  saved
}

// Makes one read into the file, which goes on from `saved`, and brings that up to date.
fn read_once(edit file: saved_read.Writer, edit saved: Archive, source: Device, is_first: Bool) {
  proved require pager.has_no_long_jump(saved.records)

  {
    if not is_first { file.check_and_recover(edit saved) }
    saved = source.read_log(saved, (archive, is_finished) => file.save(saved, archive, is_finished))
    file.check()
  } catch e {
    disk_error: io.Error? = if e is io.Error(found) { found } else { none }
    fail Failure { trouble: :stopped, cause: file.explain_failure("{e}", disk_error) }
  }
}

spec fn is_last_read_checked() -> Bool {
  after Device.read_log returned _ { saved_read.Writer.check returned _ }
}

fn wait_until(due: MonotonicTime) {
  :woke = tasks.sleep(max(due - Clock.monotonic(), 0s)) else panic("nothing cancels a run")
}

// The line is flushed, as the run may go on for hours, and then be killed.
fn print_saved(archive: Archive) {
  Console.print(report.receipt("Saved", report.summarize(archive, is_finished: true)))
  _ = Stdout.flush()
}

fn load(path: Path, allows_partial: Bool) -> Reading {
  reading = saved_read.load(path) catch e { fail Failure { trouble: :bad_setting, cause: "{e}" } }
  if not (reading.is_finished or allows_partial) {
    held = saved_read.holdings(path, reading.archive.records.size)
    advice: LogLine = "Go on with --device, or upload it as it is with --partial"
    fail Failure { trouble: :unfinished, cause: "{held}. {advice}" }
  }

  reading
}

fn run(options: Options) {
  // The whole run keeps one pace, with one turn in each interval.
  claim before Device.read_log(source, _, _) { source.is_paced_at(options.interval) }
  claim before pace.one_turn_in(interval) { interval == options.interval }
  claim pace.one_turn_in.calls.size <= 1

  claim before Desk.upload(_, case_id, uploaded, key_source) {
    options.case_id is some(named)
      and case_id == named
      and (uploaded.is_finished or options.partial)
      and (key_source is :contents) == (options.file is not none)
  }

  claim before read_into(_, _, reads, period, _) {
    reads == (options.reads else 1) and period == (options.period else 0s)
  }

  // A read or an upload is only reported after it's done, and with that archive's own figures.
  claim before report.receipt(verb, summary) {
    if verb == "Saved" {
      (options.case_id is none or options.reads is not none)
        and saved_read.open returned _
        and last Device.read_log returned saved
        and summary == report.summarize(saved, is_finished: true)
    } else {
      any Desk.upload(_, _, uploaded, _) returned _ {
        summary == report.summarize(uploaded.archive, uploaded.is_finished)
      }
    }
  }

  claim if succeeds {
    if options.case_id is none { read_into returned _ } else { Desk.upload returned _ }
  }

  claim if fails Failure(failure) {
    (failure.trouble is :refused | :unconfirmed) == Desk.upload called
  }

  // A run without a device never changes a file.
  claim if options.device is none {
    saved_read.open never called
      and saved_read.Writer.check_and_recover never called
      and saved_read.Writer.save never called
  }

  // The desk's settings are checked first, so that a mistake in them doesn't waste a long read.
  (source, support) = connect(options) catch e {
    fail Failure { trouble: :bad_setting, cause: "{e}" }
  }

  reading = with Turns = pace.one_turn_in(options.interval) {
    match (source, options.file?.path()) {
      (some(device), none) => Reading { archive: read_whole(device), is_finished: true }
      (some(device), some(path)) => {
        // A single read that's uploaded at once only gets the upload's receipt.
        prints_last_receipt = options.case_id is none or options.reads is not none
        (reads, period) = (options.reads else 1, options.period else 0s)
        archive = read_into(path, device, reads, period, prints_last_receipt)
        Reading { archive, is_finished: true }
      }
      (none, some(path)) => load(path, options.partial)
      (none, none) => panic("the options name a device or a file")
    }
  }

  (some(case_id), some(destination)) = (options.case_id, support) else return

  key_source: desk.KeySource = if options.file is none { :random } else { :contents }
  destination.upload(case_id, reading, key_source) catch e {
    fail Failure { trouble: if e.had_no_effect() { :refused } else { :unconfirmed }, cause: "{e}" }
  }

  Console.print(report.receipt("Uploaded", report.summarize(reading.archive, reading.is_finished)))
}

fn main() -> u8 {
  // Apart from `--help`, only a confirmed upload exits with 0, or a saved read that names no case.
  claim if result == 0 {
    Desk.upload returned _
      or cli.read failed _
      or (read_into returned _ and any run(options) returned _ { options.case_id is none })
  }

  options = cli.read<Options>("flashpager") catch e { return cli.report(e) }
  run(options) catch failure { return failure.report() }

  0
}
