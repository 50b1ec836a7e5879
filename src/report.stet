// The two documents that the support desk gets: the archive, and the summary of its gaps.
import json { Json }
import ./archive { Archive, Gap }

// `records` counts those in the archive, and `missing` those in the ranges of `overwritten`.
pub data Summary is Json { records: Int, missing: Int, overwritten: List<Gap> }

pub fn summarize(archive: Archive) -> Summary {
  claim result.records == archive.records.size and result.overwritten == archive.gaps()
  claim result.missing == result.overwritten.sum(gap => gap.size)

  overwritten = archive.gaps()
  Summary { records: archive.records.size, missing: overwritten.sum(gap => gap.size), overwritten }
}

pub fn summary_json(archive: Archive) -> Text {
  claim json.try_decode<Summary>(result) == summarize(archive)

  json.encode(summarize(archive))
}

// Returns the archive as JSON Lines, with one record on each line.
pub fn archive_lines(archive: Archive) -> Text {
  var lines = ""
  for record in archive.records { lines.add("{json.encode(record)}\n") }
  lines
}
