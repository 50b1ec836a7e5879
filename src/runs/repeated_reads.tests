// Runs that keep a FILE up to date, with --reads and --every.
import server/scenarios {
  CommandResult, DiskFault, FakeResponse, Peers, becomes_true, power_loss, read_file_bytes,
  run_command, set_disk_fault, start_command,
}
import ../fake_flash { Flash }
import ../main { with_services }
import ./commands {
  Few, prepare, read_command, read_three_times, receipts, repeated, save, tear_last_page,
  upload_as_it_is,
}
import ./services {
  Services, archived_lines, expect_faithful, last_upload, lines_for, script_device, twelve_records,
}

with scenarios
with Peers = twelve_records()

// Expects that the requests came in bursts, which began at about these times after `start`.
fn expect_bursts(start: Moment, seconds: [Int]) {
  var starts = List<Duration>()
  for i, at in Peers.device_calls {
    if i == 0 or at - Peers.device_calls[i - 1] > 500ms { starts.push(at - start) }
  }

  expect starts.size == seconds.size
  for i, second in seconds { expect 1s * second <= starts[i] <= 1s * second + 200ms }
}

test "repeated reads keep a file up to date, and it's then uploaded once" {
  with_services(() => {
    start = Clock.now()
    run = read_three_times(_ => Peers.flash.write(10))
    expect run == CommandResult { stdout: receipts(saved: [12, 22, 32], uploaded: 32) }
    expect_bursts(start, [0, 2, 4])
    expect Peers.upload_tries == 1 and last_upload().archive == lines_for(65_530, 65_562)

    expect run_command("--file F C-1").exit_code == 0
    expect Peers.upload_tries == 2 and Peers.uploads.size == 1
  })
}

test "a read that fails is reported, and the next is still made" {
  with_services(() => {
    run = read_three_times(number => {
      Peers.flash.write(5)
      if number == 1 { script_device([FakeResponse { status: 404 }]) }
    })

    expect run.exit_code == 0
    expect run.stdout == receipts(saved: [12, 22], uploaded: 22)
    expect run.stderr.lines().size == 1 and run.stderr.contains(`"F" holds 12 records`)
    expect last_upload().archive == lines_for(65_530, 65_552)
  })
}

test "if the last read fails, nothing is uploaded" {
  with_services(() => {
    run = read_three_times(number => Peers.flash.write(if number == 1 { 10 } else { 12 }))
    expect run.exit_code == 1 and run.stdout == receipts(saved: [12, 22])
    expect run.stderr.lines().size == 1 and run.stderr.contains("read into a new file")
    expect Peers.upload_tries == 0
    expect run_command("--file F C-1") == CommandResult { stdout: receipts(uploaded: 22) }
  })
}

test "a run holds its file between reads, and leaves it as it was if it's stopped then" {
  with_services(() => {
    reader = start_command("DESK_URL= DESK_TOKEN= {repeated("--reads 2 --every 1h")}")
    expect becomes_true(2s, () => reader.stdout() == receipts(saved: [12]))
    saved = read_file_bytes("F")
    Peers.flash.write(3)
    for command in ["--file F C-1", read_command()] {
      run = run_command(command)
      expect run.exit_code == 2 and run.stderr.contains(`"F": another run is reading into it`)
    }

    if each(true, false) { reader.signal(each(:kill, :int, :term)) } else { power_loss() }
    expect reader.wait_for_exit(1s) is not none and read_file_bytes("F") == saved
    expect run_command("--file F C-1") == CommandResult { stdout: receipts(uploaded: 12) }
  })
}

test "each read has one receipt, with or without a case" {
  with_services(() => {
    reads = each(1, 2)
    saved = receipts(saved: List.filled(reads, 12))
    expect run_command(repeated("--reads {reads} --every 1s")) == CommandResult { stdout: saved }

    Peers.desk_replies.push(FakeResponse { status: 413 })
    run = run_command(repeated("--reads {reads} --every 1s C-1"))
    expect run.exit_code == 3 and run.stdout == saved and Peers.upload_tries == 1
  })
}

test "a slow read is followed at once, and the rest are neither skipped nor bunched up" {
  with_services(() => {
    script_device([FakeResponse { status: 404, delay_ms: 7000 }], after: 1)
    start = Clock.now()
    expect run_command(repeated("--reads 4 --every 2s")).stdout == receipts(saved: [12, 12, 12])
    expect_bursts(start, [0, 7, 9, 11])
  })
}

test "a wait that the device asks for at the end of one read holds for the next"
    with Peers = Services { flash: Flash { oldest: 0, size: 0 } } {
  with_services(() => {
    reply = FakeResponse {
      status: each(200, 404),
      headers: [("retry-after", "60")],
      body: `{"newest":null,"records":[]}`,
    }

    script_device([reply])
    start = Clock.now()
    expect run_command(repeated("--reads 2 --every 2s")).exit_code == 0
    expect_bursts(start, [0, 60])
  })
}

test "--interval holds between reads, however often they're due" {
  with_services(() => {
    expect run_command(read_command("--interval 3s --reads 3 --every 1ms")).exit_code == 0
    calls = copy Peers.device_calls
    for i in 1..calls.size { expect calls[i] - calls[i - 1] >= 3s }
  })
}

test "the pages of a read that failed are kept, though the log has lost them by the next" {
  with_services(() => {
    script_device([FakeResponse { status: 404 }], after: 3)
    run = read_three_times(number => {
      expect run_command("--file F --partial C-1").exit_code == 2
      if number == 1 { Peers.flash.write(7) }
    })

    expect run.exit_code == 0 and run.stderr.contains(`"F" holds 8 records`)
    expect run.stdout == receipts(saved: [19, 19], uploaded: 19)
    expect last_upload().archive == lines_for(65_530, 65_549)
  })
}

test "a torn file is left as it is by a read that fails, and mended by the next" {
  with_services(() => {
    prepare(:finished)
    tear_last_page()
    torn = read_file_bytes("F")
    script_device([FakeResponse { status: 404 }])
    reader = start_command(repeated("--reads 2 --every 2s"))
    expect becomes_true(1s, () => reader.stderr().contains(`"F" holds 8 records`))
    expect read_file_bytes("F") == torn

    expect reader.wait_for_exit(5s) == 0 and reader.stdout() == receipts(saved: [12])
    expect run_command("--file F C-1") == CommandResult { stdout: receipts(uploaded: 12) }
  })
}

test "a disk that fails for one read can be written to by the next" {
  with_services(() => {
    fault = each(DiskFault.full, :error, :error_after(1))
    run = read_three_times(number => {
      Peers.flash.write(5)
      set_disk_fault(if number == 1 { fault } else { :ok })
    })

    expect run.stdout == receipts(saved: [12, 22], uploaded: 22)
    expect run.exit_code == 0 and run.stderr.contains(`"F" holds 12 records`)
    power_loss()
    expect upload_as_it_is() == (22, false)
  })
}

test "a run lets go of its file before it uploads" {
  with_services(() => {
    Peers.desk_replies.push(FakeResponse { status: 201, delay_ms: 30_000 })
    uploader = start_command(repeated("--reads 2 --every 1s C-1"))
    expect becomes_true(5s, () => Peers.upload_tries == 1)
    expect uploader.stdout() == receipts(saved: [12, 12])
    expect save() == CommandResult { stdout: receipts(saved: [12]) }
    expect uploader.wait_for_exit(1m) == 0
  })
}

type RequestNumber = Int where 1 <= it <= 30

test "the desk gets just what all the reads accepted, whenever the device writes or fails" (
  reads: Few,
  page_size: Few,
  writes: List<Few?>,
  failures: List<RequestNumber>,
) {
  with_services(() => {
    Peers.flash = Flash { ..Peers.flash, page_size, writes: writes.map(count => count else 0) }
    for number in failures {
      script_device([FakeResponse { status: 404 }], after: number - 1)
    }

    run = run_command(repeated("--reads {reads} --every 15m C-1"))
    expect run.stdout.count("Saved") + run.stderr.lines().size == reads
    is_record_lost = run.stderr.contains("read into a new file")
    requests = Peers.device_calls.size
    has_last_read_failed = is_record_lost or failures.any(number => number == requests)
    expect run.exit_code == if has_last_read_failed { 1 } else { 0 }
    expect Peers.upload_tries == if has_last_read_failed { 0 } else { 1 }

    // The file holds the same, or the desk would now have a second upload.
    expect run_command("--file F --partial C-1").exit_code == 0 and Peers.uploads.size == 1
    served = Set.of(Peers.flash.served).keys().sorted()
    size = last_upload().archive.lines().size
    expect last_upload().archive == served[..size].map(at => lines_for(at, at + 1)).join("")
    if is_record_lost {
      expect served[size - 1] < Peers.flash.oldest
    } else {
      expect size == served.size
    }

    if not has_last_read_failed { expect_faithful(last_upload()) }
  })
}

test "however repeated reads are stopped or fail, what they called saved is on disk"
    with Peers = Services {
      flash: Flash { oldest: 65_530, size: 6, room: 9, writes: [0, 0, 5, 0, 0, 4] },
    } {
  set_time_limit(120s)
  with_services(() => {
    run = simulate(() => run_command(repeated("--reads 3 --every 1m C-1")))
    power_loss()
    expect Peers.uploads.size <= 1
    expect Peers.uploads.is_empty()
      or last_upload().archive == lines_for(65_530, 65_530 + archived_lines().size)
    if run.exit_code is 1 | 2 { expect Peers.uploads.is_empty() }
    if run.exit_code == 0 {
      expect Peers.uploads.size == 1
      expect run_command("--file F C-1").exit_code == 0 and Peers.uploads.size == 1
    }

    if run.stdout.lines().last() is some(receipt) {
      size = receipt.words().get(1)?.to_int() else panic("a receipt has a count")
      expect upload_as_it_is().0 >= size
    }

    Peers.flash.writes = []
    expect save().exit_code == 0 and upload_as_it_is() == (Peers.flash.size, false)
  })
}
