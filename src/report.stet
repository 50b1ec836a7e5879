// The two documents that the support desk gets: the archive, and the summary of its gaps.
import json { Json }
import ./archive { Archive, Gap }

// `records` counts those in the archive, and `missing` those in the ranges of `overwritten`.
pub data Summary is Json { records: Int, missing: Int, overwritten: List<Gap> }

pub fn summarize(archive: Archive) -> Summary {
  claim result.records == archive.records.size and result.overwritten == archive.gaps()
  claim result.missing == result.overwritten.sum(gap => gap.size)

  overwritten = archive.gaps()
  Summary { records: archive.records.size, missing: overwritten.sum(gap => gap.size), overwritten }
}

pub fn summary_json(archive: Archive) -> Text {
  claim json.try_decode<Summary>(result) == summarize(archive)

  json.encode(summarize(archive))
}

// Returns the archive as JSON Lines, with one record on each line.
pub fn archive_lines(archive: Archive) -> Text {
  var lines = ""
  for record in archive.records { lines.add("{json.encode(record)}\n") }
  lines
}

// Returns what the technician is told after an upload.
pub fn receipt(summary: Summary) -> Text {
  uploaded = "Uploaded {summary.records.with_noun("record")}"
  if summary.overwritten.is_empty() { return "{uploaded}, with no gaps." }
  gaps = summary.overwritten.size.with_noun("gap")
  "{uploaded}, with {summary.missing.with_noun("record")} overwritten in {gaps}."
}
