// How a run ends if the device's log can't be read.
import server/scenarios { CommandResult, FakeResponse, Peers, set_peer }
import ../fake_flash { Flash }
import ../main { with_services }
import ./commands { expect_plain_words, page_and_upload }
import ./services { Services, script_device }

with scenarios
with Peers = Services {}

test "a device that redirects isn't followed, and the message says so" {
  status = each(302, 301, 303, 307, 308)
  with_services(() => {
    script_device([FakeResponse { status, headers: [("location", "/log")] }])
    run = page_and_upload()
    expect run.exit_code == 1 and Peers.device_calls.size == 1 and Peers.uploads.is_empty()
    expect run.stderr.ends_with(": the device answered {status}, and redirects aren't followed\n")
  })
}

test "a device that can't be read exits with 1, and nothing is uploaded" {
  with_services(() => {
    set_peer("device", each(:down, :stall, :drop, :status(404), :status(503)))
    run = page_and_upload()
    expect run.exit_code == 1 and run.stdout == "" and Peers.uploads.is_empty()
  })
}

test "a device that writes too much to follow exits with 1, and nothing is uploaded"
    with Peers = Services { flash: Flash { oldest: 0, size: 8, writes: [40_000] } } {
  with_services(() => {
    run = page_and_upload()
    expect run.exit_code == 1 and run.stderr.contains("record 40000 can't be placed")
    expect Peers.uploads.is_empty()
  })
}

test "a log of a whole lap that's written to during its first page isn't uploaded as a short one"
    with Peers = Services { flash: Flash { oldest: 7, size: 65_536, writes_in_page: [4] } } {
  with_services(() => {
    run = page_and_upload()
    expect run.exit_code == 1 and run.stderr.contains("record 11 can't be placed")
    expect Peers.uploads.is_empty()
  })
}

test "an empty log that gets its first record during the page exits with 1"
    with Peers = Services { flash: Flash { oldest: 0, size: 0, room: 9, writes_in_page: [1] } } {
  with_services(() => {
    run = page_and_upload()
    expect run.exit_code == 1 and run.stderr.contains("no new records") and Peers.uploads.is_empty()
    expect page_and_upload() == CommandResult { stdout: "Uploaded 1 record, with no gaps.\n" }
  })
}

test "whatever makes a page unusable, the message is in a technician's words" {
  reply = match each(0..5) {
    0 => FakeResponse { body: " ".repeat((16 << 20) + 1) }
    1 => FakeResponse { headers: [("padding", "x".repeat(300_000))] }
    2 => FakeResponse { headers: [("content-encoding", each("br", "gzip"))], body: "packed" }
    3 => FakeResponse { body: "<html>" }
    else => FakeResponse { status: 0 }
  }

  with_services(() => {
    script_device(List.filled(5, reply))
    run = page_and_upload()
    expect run.exit_code == 1
    expect_plain_words(run)
  })
}
