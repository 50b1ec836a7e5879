// Runs that read into a FILE once, go on from it, or upload it.
import codec
import tasks
import server/scenarios {
  CommandResult, FakeResponse, Peers, becomes_true, peer_address, power_loss, read_file_bytes,
  run_command, set_disk_fault, start_command, write_file,
}
import ../fake_flash { Flash }
import ../main { with_services }
import ./commands { prepare, read_command, receipts, save, upload_as_it_is }
import ./services {
  Services, Upload, expect_faithful, last_upload, lines_for, outage, script_device, twelve_records,
}

with scenarios
with Peers = twelve_records()

test "a saved read is uploaded later, with one key for each case" {
  with_services(() => {
    expect save() == CommandResult { stdout: receipts(saved: [12]) }
    saved = read_file_bytes("F")

    Peers.desk_replies = List.filled(5, FakeResponse { status: 0 })
    expect run_command("--file F C-1").exit_code == 4
    uploaded = CommandResult { stdout: receipts(uploaded: 12) }
    for command in ["--file F C-1", "--file F --partial C-1", read_command("C-1")] {
      expect run_command(command) == uploaded
    }

    expect Peers.upload_tries == 8 and Peers.uploads.size == 1

    // A run without the file sends the same parts, under a key of its own.
    expect run_command("--device {peer_address("device")} C-1") == uploaded
    expect Peers.uploads.values() == List.filled(2, last_upload())

    expect run_command("--file F C-2") == uploaded and Peers.uploads.size == 3
    expect read_file_bytes("F") == saved
    expect saved is some(bytes) and not bytes.contains("placeholder-token")
  })
}

fn from_hex(digits: Str) -> List<u8> { codec.from_hex(digits) else panic("it's hex") }

// An earlier build wrote these bytes, and sent this key and these parts. Don't make them again.
test "a file from an earlier build is uploaded with the same key and parts" {
  saved = concat([
    [0x89],
    "flashpager read 1\n",
    from_hex("ff70616765ff00ff000000002ef712ba0000008d15877cfe"),
    `{"records":[{"sequence":65534,"event":"e65534"},`,
    `{"sequence":65535,"event":"e65535","fields":{"text":"{\"volts\":3.3}"}}],"is_finished":false}`,
    from_hex("ff70616765ff00ff2ef712ba369f2b43000000446aa0e0ce"),
    `{"records":[{"sequence":65538,"event":"e65538"}],"is_finished":true}`,
  ])
  with_services(() => {
    write_file("F", saved)
    expect run_command("--file F C-1").exit_code == 0
    expect Peers.uploads.keys() == ["613bf031-0999-8adb-8959-37563d6ac722"]
    expect last_upload() == Upload {
      case_id: "C-1",
      summary: `{"records":3,"missing":2,"overwritten":[{"first":65536,"last":65537,"size":2}]}`,
      archive: [
        `{"sequence":65534,"event":"e65534"}`,
        `{"sequence":65535,"event":"e65535","fields":{"volts":3.3}}`,
        `{"sequence":65538,"event":"e65538"}`,
        "",
      ].join("\n"),
    }
  })
}

test "a read that stops is only uploaded as partial, and goes on later" {
  with_services(() => {
    if each(true, false) {
      script_device(outage(), after: 3)
      run = run_command(read_command("C-1"))
      expect run.exit_code == 1 and run.stdout == "" and run.stderr.contains(`"F" holds 8 records`)
    } else {
      script_device([FakeResponse { delay_ms: 9000 }], after: 3)
      process = start_command(read_command("C-1"))
      expect becomes_true(5s, () => Peers.device_calls.size == 4)
      process.signal(:kill)
    }

    refused = run_command("--file F C-1")
    expect refused.exit_code == 1 and refused.stderr.contains("--partial")
    expect Peers.upload_tries == 0

    expect run_command("--file F --partial C-1")
      == CommandResult { stdout: "Uploaded 8 records, with no gaps. The read is unfinished.\n" }
    expect last_upload().summary == `{"records":8,"missing":0,"overwritten":[],"partial":true}`
    expect last_upload().archive == lines_for(65_530, 65_538)

    Peers.flash.write(6)
    expect run_command(read_command("C-1")) == CommandResult { stdout: receipts(uploaded: 18) }
    expect Peers.uploads.size == 2 and last_upload().archive == lines_for(65_530, 65_548)
    expect last_upload().summary == `{"records":18,"missing":0,"overwritten":[]}`
  })
}

test "a read goes on from a last record that's now the oldest" {
  with_services(() => {
    prepare(:unfinished)
    Peers.flash.write(7)
    expect save() == CommandResult { stdout: receipts(saved: [19]) }
  })
}

test "a log without the file's last record leaves the file unchanged" {
  with_services(() => {
    prepare(:unfinished)
    saved = read_file_bytes("F")
    match each(0..3) {
      0 => Peers.flash.write(8)
      1 => Peers.flash.write(65_536)  // Number 1 has another event.
      else => Peers.flash.size = 0
    }

    run = save()
    expect run.exit_code == 1 and run.stderr.contains("read into a new file")
    expect run.stderr.contains(`"F" holds 8 records`) and read_file_bytes("F") == saved
  })
}

test "a finished file is brought up to date, however much the device has written"
    with Peers = Services {
      flash: Flash { oldest: 0, size: 40_000, room: 25_536, page_size: 1000 },
    } {
  set_time_limit(120s)
  with_services(() => {
    expect save() == CommandResult { stdout: receipts(saved: [40_000]) }
    Peers.flash.write(60_000)
    Peers.device_calls.clear()
    expect save() == CommandResult { stdout: receipts(saved: [100_000]) }
    expect Peers.device_calls.size < 70
    expect save() == CommandResult { stdout: receipts(saved: [100_000]) }

    expect run_command("--file F C-1").exit_code == 0
    expect last_upload().archive == lines_for(0, 100_000)
    expect last_upload().summary == `{"records":100000,"missing":0,"overwritten":[]}`
  })
}

test "however a read is stopped, the file keeps its pages, and can be resumed" {
  set_time_limit(120s)
  with_services(() => {
    // There may be no file yet, or one that's cut short within its second page.
    if each(false, true) {
      prepare(:torn)
      power_loss()
    }

    run = simulate(() => save())
    power_loss()

    // A request's cursor is a record that had been accepted by then.
    if Peers.latest_cursor is not none or run.exit_code == 0 {
      (size, is_partial) = upload_as_it_is()
      expect size > ((Peers.latest_cursor else 65_530) - 65_530).floor_mod(65_536)
      expect is_partial == (size < 12)
      if run.exit_code == 0 { expect not is_partial }
    }

    expect save() == CommandResult { stdout: receipts(saved: [12]) }
    power_loss()
    expect upload_as_it_is() == (12, false)
  })
}

test "whatever fails, a file that's uploaded again is filed once" {
  with_services(() => {
    expect save().exit_code == 0
    saved = read_file_bytes("F")
    _ = simulate(() => run_command("--file F C-1"))
    expect run_command("--file F C-1").exit_code == 0 and Peers.uploads.size == 1
    expect last_upload().archive == lines_for(65_530, 65_542) and read_file_bytes("F") == saved
  })
}

test "a write that fails ends the read, and the message counts what's on disk" {
  with_services(() => {
    pages = each(0..3)
    set_disk_fault(:error_after(2 + pages), checks_next_run: false)  // A new file takes two syncs.
    run = run_command(read_command("C-1"))
    expect run.exit_code == 1 and run.stderr.contains("holds {4 * pages} records")
    expect Peers.upload_tries == 0

    set_disk_fault(:ok)
    expect upload_as_it_is() == (4 * pages, true)
  })
}

test "a finished file is only unfinished once a later read adds to it" {
  with_services(() => {
    expect save().exit_code == 0
    Peers.flash.write(6)
    (good_pages, expected) = each((0, (12, false)), (2, (15, true)))
    script_device(outage(), after: good_pages)
    expect save().exit_code == 1 and upload_as_it_is() == expected
  })
}

test "an empty log makes a finished file, which a later read starts afresh"
    with Peers = Services { flash: Flash { oldest: 65_530, size: 0, room: 9 } } {
  with_services(() => {
    expect save() == CommandResult { stdout: receipts(saved: [0]) }
      and upload_as_it_is() == (0, false)
    Peers.flash.write(5)
    expect save() == CommandResult { stdout: receipts(saved: [5]) }
      and upload_as_it_is() == (5, false)
  })
}

test "gaps from every run are counted, and a read goes on from just after one" {
  with_services(() => {
    Peers.flash = Flash { ..Peers.flash, page_size: 1, writes: [0, 3] }
    script_device(outage(), after: 3)
    expect save().exit_code == 1

    Peers.flash.writes = [0, 2]
    expect save()
      == CommandResult { stdout: "Saved 12 records, with 3 records overwritten in 2 gaps.\n" }
    expect run_command("--file F C-1").exit_code == 0
    expect last_upload().archive
      == lines_for(65_530, 65_531) + lines_for(65_533, 65_534) + lines_for(65_535, 65_545)
    expect_faithful(last_upload())
  })
}

test "a file that's being read into is refused, and one that's being uploaded isn't" {
  with_services(() => {
    script_device([FakeResponse { delay_ms: 9000 }], after: 3)
    reader = start_command(read_command())
    expect becomes_true(5s, () => Peers.device_calls.size == 4)
    saved = read_file_bytes("F")
    run = run_command(each(read_command(), read_command("C-1"), "--file F --partial C-1"))
    expect run.exit_code == 2 and run.stderr.contains(`"F": another run is reading into it`)
    expect Peers.device_calls.size == 4
      and Peers.upload_tries == 0
      and read_file_bytes("F") == saved

    reader.signal(:kill)
    Peers.desk_replies.push(FakeResponse { status: 201, delay_ms: 30_000 })
    uploader = start_command("--file F --partial C-1")
    expect becomes_true(5s, () => Peers.upload_tries == 1)
    expect save() == CommandResult { stdout: receipts(saved: [12]) }
    expect uploader.wait_for_exit(1m) == 0 and last_upload().archive == lines_for(65_530, 65_538)
  })
}

test "two reads and an upload can use one file at once" {
  with_services(() => {
    if each(false, true) { prepare(:unfinished) }
    commands = [read_command(), read_command(), "--file F C-1"]
    upload_delay = each(0s, 2s, 10s)
    runs = simulate(only: [], () => tasks.map_index(3, i => {
      if i == 2 { _ = tasks.sleep(upload_delay) }
      run_command(commands[i])
    }))

    for run in runs[..2] {
      expect run.exit_code == 0 or run.stderr.contains("another run")
    }

    expect runs[..2].any(run => run.exit_code == 0)
    for _, upload in Peers.uploads { expect upload.archive == lines_for(65_530, 65_542) }
    expect upload_as_it_is() == (12, false)
  })
}
