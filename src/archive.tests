import ./sample_archives { archive_of_counts, record_of }

test "records that come again are dropped" {
  expect archive_of_counts([3, 4, 5, 4, 5, 8, 3]).records
    == [record_of(3), record_of(4), record_of(5), record_of(8)]
}

test "two records with the same event and different numbers are both kept" {
  var archive = Archive.new()
  for sequence in [1, 2] { archive.add(Record { sequence, event: "door opened" }) }
  expect archive.records.size == 2
}

test "another event under a number that's taken is a conflict" {
  var archive = archive_of_counts([3, 4])
  expect archive.add(Record { sequence: 4, event: "other" }) fails Conflict { sequence: 4 }
  expect archive.records == [record_of(3), record_of(4)]
}

test "a record from before the start, or from inside a gap, is a conflict" {
  expect archive_of_counts([3, 8, 2]) fails Conflict { sequence: 2 }
  expect archive_of_counts([3, 8, 5]) fails Conflict { sequence: 5 }
}

test "an unbroken archive has no gaps" {
  expect Archive.new().gaps().is_empty()
  expect archive_of_counts([7]).gaps().is_empty()
  expect archive_of_counts([65_535, 65_536, 65_537]).gaps().is_empty()
}

test "each gap is reported with its size" {
  expect archive_of_counts([3, 5, 6, 65_530, 65_540]).gaps() == [
    Gap { first: 4, last: 4, size: 1 },
    Gap { first: 7, last: 65_529, size: 65_523 },
    Gap { first: 65_531, last: 65_539, size: 9 },
  ]
}
