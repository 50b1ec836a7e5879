// Runs whose FILE is changed, removed or touched by another program.
import file_details
import io
import system { FileTime }
import tasks
import server/scenarios {
  CommandResult, FakeResponse, HostProcess, Peers, becomes_true, main_host, peer_address,
  read_file_bytes, run_command, start_command,
}
import ../main { with_services }
import ./commands {
  Few, FirstFile, prepare, read_command, read_three_times, receipts, repeated, save,
  upload_as_it_is,
}
import ./services { script_device, twelve_pages, twelve_records }

with scenarios
with Peers = twelve_records()

// Changes F in place, as `cp` does, or removes it.
fn overwrite(contents: List<u8>?) {
  main_host().edit_disk(disk => match contents {
    some(bytes) => disk.files["F"] = copy bytes
    none => _ = disk.files.swap_remove("F")
  })
}

fn touch() {
  now = FileTime.of(Clock.now() + 1s)
  main_host().run_function(() => file_details.set_times("F", now, now))
}

// Returns a saved read of a device like `twelve_records`, which has other events.
fn look_alike_file() -> List<u8> {
  script_device(twelve_pages().map(page => FakeResponse { body: page.replace("event ", "xvent ") }))
  expect run_command("--device {peer_address("device")} --file G").exit_code == 0
  read_file_bytes("G") else panic("it was saved")
}

const changed_message =
  "flashpager: the read didn't finish: " + "\"F\": it was changed or removed by something else\n"

test "a file that's changed or removed between reads isn't called saved, or written to" {
  with_services(() => {
    other = look_alike_file()
    var contents: List<u8>? = none
    run = read_three_times(number => if number == 1 {
      saved = read_file_bytes("F") else panic("it was saved")
      expect saved.size == other.size
      contents = match each(0..4) {
        0 => copy other
        1 => concat([saved[..60], [saved[60] ^ 1], saved[61..]])
        2 => List<u8>()
        else => none
      }

      overwrite(contents)
      Peers.flash.write(each(10, 0))
    })

    expect run == CommandResult {
      exit_code: 1,
      stdout: receipts(saved: [12]),
      stderr: changed_message.repeat(2),
    }

    expect Peers.upload_tries == 0 and read_file_bytes("F") == contents
  })
}

test "a file that's removed or emptied during a read that finds nothing new isn't called saved" {
  with_services(() => {
    expect save().exit_code == 0
    Peers.device_calls.clear()
    script_device([FakeResponse { body: Peers.flash.serve(4), delay_ms: 1000 }])
    process = start_command(repeated(each("", "C-1")))
    expect becomes_true(1s, () => Peers.device_calls.size == 1)
    overwrite(if each(true, false) { none } else { List<u8>() })

    expect process.wait_for_exit(5s) == 1 and Peers.upload_tries == 0
    expect process.stdout() == "" and process.stderr() == changed_message
  })
}

test "a file that's only touched is still read into" {
  with_services(() => {
    if each(false, true) { expect save().exit_code == 0 }
    run = read_three_times(number => if number == 1 {
      touch()
      Peers.flash.write(10)
    })

    expect run == CommandResult { stdout: receipts(saved: [12, 22, 22], uploaded: 22) }
  })
}

// What another program may do to F. A position is taken modulo its size.
type Meddling = flip(at: u16) | cut(to: u16) | extend(u8) | remove | touch | link

fn meddle(meddling: Meddling) {
  bytes = read_file_bytes("F") else panic("the run has opened it")
  match meddling {
    :flip(position) => {
      at = Int(position) % bytes.size
      overwrite(concat([bytes[..at], [bytes[at] ^ 1], bytes[at + 1..]]))
    }
    :cut(size) => overwrite(copy bytes[..Int(size) % bytes.size])
    :extend(byte) => overwrite(bytes + [byte])
    :remove => overwrite(none)
    :touch => touch()
    :link => main_host().run_function(() => file_details.make_hard_link("F", "L"))
  }
}

test "reads go on once a changed byte is put back, or a moved file is moved back" {
  is_moved = each(false, true)
  with_services(() => {
    run = read_three_times(number => {
      if not is_moved {
        meddle(:flip(60))
      } else if number == 1 {
        main_host().run_function(() => io.rename("F", "G"))
      } else {
        main_host().run_function(() => io.rename("G", "F"))
      }

      if number == 2 { Peers.flash.write(10) }
    })

    expect run
      == CommandResult { stdout: receipts(saved: [12, 22], uploaded: 22), stderr: changed_message }
  })
}

test "a file that's changed while a read waits for its first page isn't written to" {
  with_services(() => {
    prepare(:finished)
    Peers.flash.write(5)
    script_device([FakeResponse { body: Peers.flash.serve(4), delay_ms: 1000 }])
    process = start_command(repeated(""))
    expect becomes_true(1s, () => Peers.device_calls.size == 1)
    meddle(:flip(60))
    changed = read_file_bytes("F")

    expect process.wait_for_exit(5s) == 1 and process.stderr() == changed_message
    expect read_file_bytes("F") == changed
  })
}

fn reads_ended(process: HostProcess) -> Int {
  process.stdout().count("Saved") + process.stderr().lines().size
}

fn expect_true_receipts(
  first: FirstFile,
  meddling: Meddling,
  requests_before: Few,
  device_fails_at: Few?,
  writes: Few?,
) {
  with_services(() => {
    prepare(first)
    Peers.flash.room = 6
    if device_fails_at is some(number) {
      script_device([FakeResponse { status: 404 }], after: number - 1)
    }

    process = start_command(read_command("--reads 5 --every 5s C-1"))
    var ended = 0, is_between_reads = false
    for count in 1..=requests_before {
      expect becomes_true(10s, () => Peers.device_calls.size >= count)
      _ = tasks.sleep(100ms)
      is_between_reads = reads_ended(process) > ended
      ended = reads_ended(process)
    }

    (stdout, stderr) = (process.stdout(), process.stderr())
    meddle(meddling)
    left = read_file_bytes("F")
    Peers.flash.write(writes else 0)
    exit_code = process.wait_for_exit(1m)
    if meddling is :touch | :link {
      size = Peers.flash.size
      expect exit_code == 0 and not process.stderr().contains("changed")
      expect process.stdout().ends_with(receipts(saved: [size], uploaded: size))
      expect upload_as_it_is() == (size, false)
    } else {
      expect exit_code == 1 and Peers.upload_tries == 0 and process.stdout() == stdout
      expect process.stderr() == stderr + changed_message.repeat(5 - ended)
      if is_between_reads { expect read_file_bytes("F") == left }
    }
  })
}

test "whatever is done to a file, and whenever, it's only called saved while it's intact" (
  first: FirstFile,
  meddling: Meddling,
  requests_before: Few,
  device_fails_at: Few?,
  writes: Few?,
) {
  expect_true_receipts(first, meddling, requests_before, device_fails_at, writes)
}

test "each kind of change is found between two pages of a read" {
  meddling = each(Meddling.flip(60), :cut(60), :extend(0), :remove)
  expect_true_receipts(each(FirstFile.all), meddling, each(1, 3), none, 5)
}
