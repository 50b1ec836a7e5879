// The commands that the tests of whole runs share, and what those print. FILE is named F.
import tasks
import server/scenarios {
  CommandResult, Peers, peer_address, read_file_bytes, run_command, start_command, write_file,
}
import ./services { Services, last_upload, lines_for, outage, script_device }

with scenarios
with Peers = Services {}

pub fn page_and_upload(before: Str = "", options: Str = "") -> CommandResult {
  run_command("{before} --device {peer_address("device")} {options} C-1042")
}

pub fn read_command(rest: Str = "") -> Text { "--device {peer_address("device")} --file F {rest}" }

// Reads into F, with no desk settings.
pub fn save() -> CommandResult { run_command("DESK_URL= DESK_TOKEN= {read_command()}") }

pub fn repeated(rest: Str) -> Text { read_command("--interval 10ms {rest}") }

// Makes three reads, 2 s apart, and then an upload. `after_read` is called halfway through each
// wait, with the number of reads so far.
pub fn read_three_times(after_read: fn(Int)) -> CommandResult {
  process = start_command(repeated("--reads 3 --every 2s C-1"))
  for number in 1..=2 {
    _ = tasks.sleep(if number == 1 { 1s } else { 2s })
    after_read(number)
  }

  exit_code = process.wait_for_exit(2s) else panic("it doesn't wait after the last read")
  CommandResult { exit_code, stdout: process.stdout(), stderr: process.stderr() }
}

// Uploads F as it is, and returns how many records it has, and whether it's marked as partial.
pub fn upload_as_it_is() -> (Int, Bool) {
  expect run_command("--file F --partial C-{Peers.upload_tries}").exit_code == 0
  size = last_upload().archive.lines().size
  expect last_upload().archive == lines_for(65_530, 65_530 + size)
  (size, last_upload().summary.contains(`"partial":true`))
}

pub fn tear_last_page() {
  saved = read_file_bytes("F") else panic("it was saved")
  write_file("F", saved[..saved.size - 9])
}

pub type FirstFile = missing | unfinished | torn | finished

// Leaves F as an earlier read of the twelve records might have. An unfinished one has 8 of them,
// and a torn one is cut short within the second of those two pages.
pub fn prepare(first: FirstFile) {
  match first {
    :missing => {}
    :unfinished | :torn => {
      script_device(outage(), after: 3)
      expect save().exit_code == 1
    }
    :finished => expect save().exit_code == 0
  }

  if first is :torn { tear_last_page() }
  Peers.device_calls.clear()
  Peers.latest_cursor = none
}

// What a run prints when it saves and then uploads these numbers of records, with no gaps.
pub fn receipts(saved: [Int] = [], uploaded: Int? = none) -> Text {
  var lines = saved.map(size => "Saved {size.with_commas()}")
  if uploaded is some(size) { lines.push("Uploaded {size.with_commas()}") }
  lines.map(line => "{line} records, with no gaps.\n").join("")
}

// Expects that a run's last word has no name from the code, such as `max_body` or
// `Request.timeout`.
pub fn expect_plain_words(run: CommandResult) {
  message = run.stderr.lines().last() else ""
  for word in message.replace("DESK_URL", "").replace("DESK_TOKEN", "").words() {
    expect not word.has('_') and not word.trim_suffix(".").has('.')
  }
}

// A count that a test draws.
pub type Few = Int where 1 <= it <= 6
