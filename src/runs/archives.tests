// What the desk gets from a run that has no FILE.
import json
import tasks
import server/scenarios { CommandResult, FakeResponse, Peers, run_command }
import ../fake_flash { Flash, damaged_page }
import ../main { with_services }
import ./commands { page_and_upload, receipts, save }
import ./services {
  Services, Upload, archived_lines, expect_faithful, last_upload, lines_for, script_device,
  twelve_pages,
}

with scenarios
with Peers = Services {}

test "the desk gets one form, with the archive and its gaps" {
  with_services(() => {
    expect page_and_upload()
      == CommandResult { stdout: "Uploaded 4 records, with 2 records overwritten in 1 gap.\n" }
    expect Peers.uploads.values() == [
      Upload {
        case_id: "C-1042",
        summary: `{"records":4,"missing":2,"overwritten":[{"first":65535,"last":65536,"size":2}]}`,
        archive: `{"sequence":65533,"event":"event 65533"}`
          + "\n"
          + `{"sequence":65534,"event":"event 65534"}`
          + "\n"
          + `{"sequence":65537,"event":"event 65537"}`
          + "\n"
          + `{"sequence":65538,"event":"event 65538"}`
          + "\n",
      },
    ]
  })
}

test "an empty log is uploaded as an empty archive"
    with Peers = Services { flash: Flash { oldest: 0, size: 0 } } {
  with_services(() => {
    expect page_and_upload() == CommandResult { stdout: "Uploaded 0 records, with no gaps.\n" }
    expect Peers.uploads.values().map(upload => upload.archive) == [""]
  })
}

// Has the device serve a log of one page, which is asked for twice.
fn set_log(page: [u8]) {
  script_device(List.filled(2, FakeResponse { binary_body: copy page }))
}

test "a log with half-written records is uploaded" {
  with_services(() => {
    set_log(damaged_page())
    expect page_and_upload() == CommandResult { stdout: "Uploaded 3 records, with no gaps.\n" }
    expect archived_lines().map(line => json.parse(line).at("event").text())
      == ["boot", "volt\u{fffd}\u{fffd}", "caf\u{fffd}"]
  })
}

// Those pages, with these texts in two of the records.
fn pages_with(sixth_event: Str, eighth_note: Str) -> List<FakeResponse> {
  twelve_pages().map(page => FakeResponse {
    body: page
      .replace(`"event 65535"`, "\"{sixth_event}\"")
      .replace(`"event 65537"`, "\"event 65537\",\"note\":\"{eighth_note}\""),
  })
}

test "raw control bytes in a record's texts are kept, and so are the later records" {
  with_services(() => {
    var pages = pages_with("e65\u{0}\u{0}535", "a\tb\nc")
    if each(false, true) {
      // The last page repeats both records, with escapes.
      pages[3].body = pages[3].body.replace(
        `"records":[`,
        `"records":[{"seq":65535,"event":"e65\u0000\u0000535"},{"seq":0,"event":"event 65536"},`
          + `{"seq":1,"event":"event 65537","note":"a\tb\nc"},`,
      )
    }

    script_device(pages)
    run = if each(false, true) {
      expect save().exit_code == 0
      run_command("--file F C-1")
    } else {
      page_and_upload()
    }

    expect run == CommandResult { stdout: receipts(uploaded: 12) }
    expect last_upload().archive
      == lines_for(65_530, 65_542)
        .replace(`"event 65535"`, `"e65\u0000\u0000535"`)
        .replace(`"event 65537"`, `"event 65537","fields":{"note":"a\tb\nc"}`)
  })
}

test "a raw NUL between two records exits with 1, and nothing is uploaded" {
  with_services(() => {
    var pages = pages_with("a", "b")
    pages[2].body = pages[2].body.replace(`"a"},`, "\"a\"\}\u{0}")
    script_device(pages)
    expect page_and_upload().exit_code == 1 and Peers.uploads.is_empty()
  })
}

test "a record's other fields are archived, and a record with none has no `fields`" {
  with_services(() => {
    timed = `{"seq":65535,"event":"boot","time":1799331738123456789,"level":"warn"}`
    set_log(`{"newest":0,"records":[` + timed + `,{"seq":0,"event":"idle"}]}`)
    expect page_and_upload().exit_code == 0
    expect archived_lines() == [
      `{"sequence":65535,"event":"boot","fields":{"level":"warn","time":1799331738123456789}}`,
      `{"sequence":65536,"event":"idle"}`,
    ]
  })
}

test "fields stay on the record's line, and can't be mistaken for the archive's own names" {
  with_services(() => {
    record = `{"seq":4,"event":"read","sequence":9,"fields":null,"probe":{`
      + "\n  \"volts\": [3.3,\r\n-0.25],\n  \"ok\": true\n"
      + `}}`
    set_log(`{"newest":4,"records":[` + record + `]}`)
    expect page_and_upload().exit_code == 0
    expect archived_lines() == [
      `{"sequence":4,"event":"read","fields":`
        + `{"fields":null,"probe":{"ok":true,"volts":[3.3,-0.25]},"sequence":9}}`,
    ]
  })
}

test "a repeat may be spaced and ordered differently, but has to have the same fields" {
  (repeat, is_same) = each(
    (`{"y": 2, "x": 1, "event": "a", "seq": 1}`, true),
    (`{"seq":1,"event":"a","x":1,"y":3}`, false),
    (`{"seq":1,"event":"a","x":1}`, false),
    (`{"seq":1,"event":"a"}`, false),
    (`{"seq":1,"event":"a","x":1,"y":2,"z":null}`, false),
  )
  with_services(() => {
    records = [`{"seq":1,"event":"a","x":1,"y":2}`, repeat]
    script_device(records.map(text => FakeResponse {
      body: `{"newest":1,"records":[` + text + `]}`,
    }))

    exit_code = page_and_upload().exit_code
    if is_same {
      expect exit_code == 0
      expect archived_lines() == [`{"sequence":1,"event":"a","fields":{"x":1,"y":2}}`]
    } else {
      expect exit_code == 1 and Peers.uploads.is_empty()
    }
  })
}

test "whatever fails, the desk gets a true archive at most once, and the exit code is honest" {
  with_services(() => {
    run = simulate(() => page_and_upload())
    expect Peers.uploads.size <= 1
    if run.exit_code == 0 { expect Peers.uploads.size == 1 }
    if run.exit_code is 1 | 2 | 3 { expect Peers.uploads.is_empty() }

    expect page_and_upload().exit_code == 0
    for _, upload in Peers.uploads { expect_faithful(upload) }
  })
}

test "two technicians can read one busy device at once"
    with Peers = Services {
      flash: Flash { oldest: 65_530, size: 9, page_size: 2, overlap: 1, writes: [1, 3, 0, 5, 2] },
    } {
  with_services(() => {
    runs = simulate(only: [], () => tasks.map_index(2, _ => page_and_upload()))
    expect runs.all(run => run.exit_code == 0) and Peers.uploads.size == 2
    for _, upload in Peers.uploads { expect_faithful(upload) }
  })
}
