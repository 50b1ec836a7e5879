import ./archive { Record }
import ./sample_archives { archive_of_records }

test "the archive has a line for each record, and the summary a range for each gap" {
  archive = archive_of_records([
    Record { sequence: 65_534, event: "boot" },
    Record { sequence: 65_538, event: "two\nlines" },
    Record { sequence: 65_540, event: "" },
  ])
  expect archive_lines(archive).split('\n').list() == [
    `{"sequence":65534,"event":"boot"}`,
    `{"sequence":65538,"event":"two\nlines"}`,
    `{"sequence":65540,"event":""}`,
    "",
  ]
  expect summary_json(Reading { archive, is_finished: true })
    == `{"records":3,"missing":4,"overwritten":[`
      + `{"first":65535,"last":65537,"size":3},{"first":65539,"last":65539,"size":1}]}`
}

test "an empty archive has no lines, and still has a summary" {
  expect archive_lines(Archive.new()) == ""
  expect summary_json(Reading { archive: Archive.new(), is_finished: true })
    == `{"records":0,"missing":0,"overwritten":[]}`
}

test "any event reads back from its line" (events: List<Text>) {
  records = List.filled_by(events.size, i => Record { sequence: i, event: events[i] })
  lines =
    archive_lines(archive_of_records(records)).lines().map(line => json.decode_strict<Head>(line))
  expect lines.map(head => Record { sequence: head.sequence, event: head.event }) == records
}

test "an unfinished read is marked in its summary and its receipt" {
  archive =
    archive_of_records([Record { sequence: 1, event: "a" }, Record { sequence: 3, event: "b" }])
  reading = Reading { archive, is_finished: false }
  expect summary_json(reading)
    == `{"records":2,"missing":1,"overwritten":[{"first":2,"last":2,"size":1}],"partial":true}`
  expect receipt("Uploaded", summarize(archive, is_finished: false))
    == "Uploaded 2 records, with 1 record overwritten in 1 gap. The read is unfinished."
}
