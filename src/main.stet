// flashpager --device URL [--interval DURATION] CASE
//
// Reads a device's flash log, and uploads it to a support case. DESK_URL says where the support
// desk is, and DESK_TOKEN is its token.
import cli
import error
import io
import settings
import ./archive { Archive, Reading }
import ./desk
import ./device
import ./report

// Uploads a device's flash log to a support case.
data Options {
  case_id: CaseId,                    // the support case
  device: cli.Setting,                // the device's address
  interval: device.Interval = 500ms,  // the least time between two requests to the device
}

Options is cli.Cli { case_id as "CASE", device as "--device URL" }

type CaseId = Text where not it.is_blank(), "can't be blank"

// The ways that a run can fail.
table Trouble | exit_code: u8 | message: LogLine {
  unread      | 1             | "nothing was uploaded, as the log couldn't be read"
  bad_setting | 2             | "can't start"
  refused     | 3             | "the archive wasn't uploaded"
  unconfirmed | 4             | "the desk didn't confirm the upload, so check the case before you try again"
}

type Failure { trouble: Trouble, cause: LogLine }

fn connect(options: Options) -> (device.Device, desk.Desk) {
  url = settings.parse_url(options.device.setting())
    else fail error.other("--device must be an http or https URL")
  (device.at(url, options.interval), desk.from_env())
}

// Only the archive of a read that finished is uploaded, and only once.
claim before desk.Desk.upload(_, _, uploaded) {
  not desk.Desk.upload called and any device.Device.read_log(_) returned whole {
    uploaded == Reading { archive: whole, is_finished: true }
  }
}

// Those two are all that the program does on the network.
claim never uses network except [device.Device.read_log, desk.Desk.upload]

fn run(options: Options) {
  claim before device.Device.read_log(source) { source.is_paced_at(options.interval) }
  claim before desk.Desk.upload(_, case_id, _) { case_id == options.case_id }

  // Success is only reported after the upload, and with that archive's own figures.
  claim before report.receipt(_, summary) {
    any desk.Desk.upload(_, _, uploaded) returned _ { summary == report.summarize(uploaded) }
  }

  claim if succeeds { desk.Desk.upload returned _ }
  claim if fails Failure(failure) {
    (failure.trouble is :unread | :bad_setting) == desk.Desk.upload never called
  }

  // The desk's settings are checked first, so that a mistake in them doesn't waste a long read.
  (source, support) = connect(options) catch e {
    fail Failure { trouble: :bad_setting, cause: "{e}" }
  }

  archive = source.read_log(Archive.new(), (_, _) => {}) catch e {
    fail Failure { trouble: :unread, cause: "{e}" }
  }

  reading = Reading { archive, is_finished: true }
  support.upload(options.case_id, reading, :random) catch e {
    fail Failure { trouble: if e.had_no_effect() { :refused } else { :unconfirmed }, cause: "{e}" }
  }

  Console.print(report.receipt("Uploaded", report.summarize(reading)))
}

fn main() -> u8 {
  // Apart from `--help`, only a confirmed upload exits with 0.
  claim if result == 0 { desk.Desk.upload returned _ or cli.read failed _ }

  options = cli.read<Options>("flashpager") catch e { return cli.report(e) }
  run(options) catch failure {
    trouble = failure.trouble
    return io.report(trouble.exit_code, "flashpager: {trouble.message}: {failure.cause}")
  }

  0
}
