// These tests run the real main against a fake device and a fake desk, on a simulated network.
import file_details
import system { FileTime }
import tasks
import server/scenarios {
  CommandResult, FakeResponse, HostProcess, Peers, becomes_true, main_host, peer_address,
  read_file_bytes, run_command, start_command, write_file,
}
import ./runs/commands {
  Few, FirstFile, expect_plain_words, page_and_upload, prepare, read_command, read_three_times,
  receipts, repeated, save, upload_as_it_is,
}
import ./runs/services { Services, script_device, twelve_pages, twelve_records }

with scenarios

with Peers = Services {}

// Runs `scene` on a machine that has the program, and the fake desk's settings.
pub fn with_services(scene: fn()) {
  _ = peer_address("device")  // This creates the peer, so that a test can make it fail.
  variables: [Str] = ["DESK_URL={peer_address("desk")}", "DESK_TOKEN=placeholder-token"]
  scenarios.run(main, autostart: false, settings: variables, scene)
}

test "--interval sets the pace" {
  with_services(() => {
    expect page_and_upload(options: "--interval 2m").exit_code == 0
    expect 2m <= Peers.device_calls[1] - Peers.device_calls[0] <= 2m + 2s
  })
}

test "a bad option or setting exits with 2 before the device is asked" {
  with_services(() => {
    run = match each(0..6) {
      0 => run_command("C-1042")
      1 => run_command("--device device.example C-1042")
      2 => run_command("--device {peer_address("device")} ' '")
      3 => page_and_upload(options: "--interval 0s")
      4 => page_and_upload(before: "DESK_URL=nowhere")
      else => page_and_upload(before: "DESK_TOKEN=")
    }

    expect run.exit_code == 2 and Peers.device_calls.is_empty()
  })
}

test "a desk at a plain http address is blamed on DESK_URL" {
  with_services(() => {
    run = page_and_upload(before: "DESK_URL=http://desk.example")
    expect run.exit_code == 2 and Peers.device_calls.is_empty()
    expect run.stderr
      == "flashpager: can't start: DESK_URL has to be https, unless it's on this machine\n"
  })
}

test "whatever status the device or the desk gives, the message is in a technician's words" {
  status = each(each(200..=208), each(300..=308), each(400..=431), each(500..=511))
  replies = List.filled(5, FakeResponse { status, headers: [("location", "/elsewhere")] })
  with_services(() => {
    if each(true, false) { script_device(replies) } else { Peers.desk_replies = replies }
    expect_plain_words(page_and_upload())
  })
}

test "a message about the desk's settings blames the one that's wrong, in a technician's words" {
  (url, is_allowed) = each(
    ("https://desk.example", true),
    ("http://LOCALHOST:8080", true),
    ("http://127.0.0.2", true),
    ("http://[::1]:8080", true),
    ("HTTP://desk.example:443", false),
    ("ws://desk.example", false),
    ("http://10.0.0.1", false),
    ("http://[2001:db8::1]", false),
    ("http://localhost.example", false),
  )
  with_services(() => {
    run = page_and_upload(before: "DESK_URL={url} DESK_TOKEN=")
    expect run.exit_code == 2
    expect run.stderr.contains("DESK_TOKEN") == is_allowed
    expect run.stderr.contains("DESK_URL") == not is_allowed
    expect_plain_words(run)
  })
}

test "a wrong mix of options, or a file that can't be used, exits with 2 before any request" {
  (arguments, named) = each(
    ("--device URL --file notes.txt", "notes.txt"),
    ("--device URL --file notes.txt C-1", "notes.txt"),
    ("--file notes.txt --partial C-1", "notes.txt"),
    ("--device URL --file absent/pump4.log", "pump4.log"),
    ("--file pump4.log C-1", "pump4.log"),
    ("--device URL --file pump4.log --partial", "--partial"),
    ("--device URL --file pump4.log --partial C-1", "--partial"),
    ("--device URL --partial C-1", "--partial"),
    ("--partial C-1", "--file"),
    ("--file pump4.log", "CASE"),
    ("--file pump4.log --partial", "CASE"),
    ("--device URL", "CASE"),
    ("C-1", "--device"),
    ("DESK_TOKEN= --device URL --file pump4.log C-1", "DESK_TOKEN"),
    ("--device URL --file pump4.log --reads 48", "needs --every"),
    ("--device URL --file pump4.log --every 15m", "needs --reads"),
    ("--device URL --reads 48 --every 15m C-1", "need --file"),
    ("--device URL --reads 48 --every 15m", "need --file"),
    ("--file pump4.log --reads 48 --every 15m C-1", "need --device"),
    ("--file pump4.log --reads 48 --every 15m --partial C-1", "need --device"),
    (
      "--device URL --file pump4.log --reads {each("0", "-1", "10001", "1.5", "x")} --every 1s",
      "--reads",
    ),
    (
      "--device URL --file pump4.log --reads 2 --every {each("0s", "-1s", "8785h", "15")}",
      "--every",
    ),
    ("--device URL --file notes.txt --reads 2 --every 1s", "notes.txt"),
    ("DESK_TOKEN= --device URL --file pump4.log --reads 2 --every 1s C-1", "DESK_TOKEN"),
  )
  notes = "Pump 4 trips at night.\nCall back on Monday.\n"
  with_services(() => {
    write_file("notes.txt", notes)
    run = run_command(arguments.replace("URL", peer_address("device")))
    expect run.exit_code == 2 and run.stdout == "" and run.stderr.contains(named)
    expect Peers.device_calls.is_empty() and Peers.upload_tries == 0
    expect read_file_bytes("notes.txt") == notes.bytes
    expect read_file_bytes("pump4.log") is none and read_file_bytes("absent/pump4.log") is none
  })
}

test "with repeated reads, a file that's bad from the start exits with 2, and nothing changes" {
  file = each("archive.jsonl", "logs", "removed/pump4.log", "notes.txt/pump4.log")
  files = [
    (
      "archive.jsonl",
      `{"sequence":7,"event":"boot"}` + "\n" + `{"sequence":8,"event":"idle"}` + "\n",
    ),
    ("logs/notes.txt", "Pump 4 trips at night.\n"),
    ("notes.txt", "Pump 4 trips at night.\n"),
  ]
  with_services(() => {
    for (name, text) in files { write_file(name, text) }
    run = run_command("--device {peer_address("device")} --file {file} --reads 48 --every 15m")
    expect run.exit_code == 2 and run.stdout == "" and run.stderr.contains(file)
    expect Peers.device_calls.is_empty() and read_file_bytes("removed/pump4.log") is none
    for (name, text) in files { expect read_file_bytes(name) == text.bytes }
  })
}

// Changes F in place, as `cp` does, or removes it.
fn overwrite(contents: List<u8>?) {
  main_host().edit_disk(disk => match contents {
    some(bytes) => disk.files["F"] = copy bytes
    none => _ = disk.files.swap_remove("F")
  })
}

fn touch() {
  now = FileTime.of(Clock.now() + 1s)
  main_host().run_function(() => file_details.set_times("F", now, now))
}

// Returns a saved read of a device like `twelve_records`, which has other events.
fn look_alike_file() -> List<u8> {
  script_device(twelve_pages().map(page => FakeResponse { body: page.replace("event ", "xvent ") }))
  expect run_command("--device {peer_address("device")} --file G").exit_code == 0
  read_file_bytes("G") else panic("it was saved")
}

const changed_message =
  "flashpager: the read didn't finish: " + "\"F\": it was changed or removed by something else\n"

test "a file that's changed or removed between reads isn't called saved, or written to"
    with Peers = twelve_records() {
  with_services(() => {
    other = look_alike_file()
    var contents: List<u8>? = none
    run = read_three_times(number => if number == 1 {
      saved = read_file_bytes("F") else panic("it was saved")
      expect saved.size == other.size
      contents = match each(0..4) {
        0 => copy other
        1 => concat([saved[..60], [saved[60] ^ 1], saved[61..]])
        2 => List<u8>()
        else => none
      }

      overwrite(contents)
      Peers.flash.write(each(10, 0))
    })

    expect run == CommandResult {
      exit_code: 1,
      stdout: receipts(saved: [12]),
      stderr: changed_message.repeat(2),
    }

    expect Peers.upload_tries == 0 and read_file_bytes("F") == contents
  })
}

test "a file that's removed or emptied during a read that finds nothing new isn't called saved"
    with Peers = twelve_records() {
  with_services(() => {
    expect save().exit_code == 0
    Peers.device_calls.clear()
    script_device([FakeResponse { body: Peers.flash.serve(4), delay_ms: 1000 }])
    process = start_command(repeated(each("", "C-1")))
    expect becomes_true(1s, () => Peers.device_calls.size == 1)
    overwrite(if each(true, false) { none } else { List<u8>() })

    expect process.wait_for_exit(5s) == 1 and Peers.upload_tries == 0
    expect process.stdout() == "" and process.stderr() == changed_message
  })
}

test "a file that's only touched is still read into" with Peers = twelve_records() {
  with_services(() => {
    if each(false, true) { expect save().exit_code == 0 }
    run = read_three_times(number => if number == 1 {
      touch()
      Peers.flash.write(10)
    })

    expect run == CommandResult { stdout: receipts(saved: [12, 22, 22], uploaded: 22) }
  })
}

// What another program may do to F. A position is taken modulo its size.
type Meddling = flip(at: u16) | cut(to: u16) | extend(u8) | remove | touch | link

fn meddle(meddling: Meddling) {
  bytes = read_file_bytes("F") else panic("the run has opened it")
  match meddling {
    :flip(position) => {
      at = Int(position) % bytes.size
      overwrite(concat([bytes[..at], [bytes[at] ^ 1], bytes[at + 1..]]))
    }
    :cut(size) => overwrite(copy bytes[..Int(size) % bytes.size])
    :extend(byte) => overwrite(bytes + [byte])
    :remove => overwrite(none)
    :touch => touch()
    :link => main_host().run_function(() => file_details.make_hard_link("F", "L"))
  }
}

fn reads_ended(process: HostProcess) -> Int {
  process.stdout().count("Saved") + process.stderr().lines().size
}

fn expect_true_receipts(
  first: FirstFile,
  meddling: Meddling,
  requests_before: Few,
  device_fails_at: Few?,
  writes: Few?,
) {
  with_services(() => {
    prepare(first)
    Peers.flash.room = 6
    if device_fails_at is some(number) {
      script_device([FakeResponse { status: 404 }], after: number - 1)
    }

    process = start_command(read_command("--reads 5 --every 5s C-1"))
    var ended = 0, is_between_reads = false
    for count in 1..=requests_before {
      expect becomes_true(10s, () => Peers.device_calls.size >= count)
      _ = tasks.sleep(100ms)
      is_between_reads = reads_ended(process) > ended
      ended = reads_ended(process)
    }

    (stdout, stderr) = (process.stdout(), process.stderr())
    meddle(meddling)
    left = read_file_bytes("F")
    Peers.flash.write(writes else 0)
    exit_code = process.wait_for_exit(1m)
    if meddling is :touch | :link {
      size = Peers.flash.size
      expect exit_code == 0 and not process.stderr().contains("changed")
      expect process.stdout().ends_with(receipts(saved: [size], uploaded: size))
      expect upload_as_it_is() == (size, false)
    } else {
      expect exit_code == 1 and Peers.upload_tries == 0 and process.stdout() == stdout
      expect process.stderr() == stderr + changed_message.repeat(5 - ended)
      if is_between_reads { expect read_file_bytes("F") == left }
    }
  })
}

test "whatever is done to a file, and whenever, it's only called saved while it's intact" (
  first: FirstFile,
  meddling: Meddling,
  requests_before: Few,
  device_fails_at: Few?,
  writes: Few?,
) with Peers = twelve_records() {
  expect_true_receipts(first, meddling, requests_before, device_fails_at, writes)
}

test "each kind of change is found between two pages of a read" with Peers = twelve_records() {
  meddling = each(Meddling.flip(60), :cut(60), :extend(0), :remove)
  expect_true_receipts(each(FirstFile.all), meddling, each(1, 3), none, 5)
}
