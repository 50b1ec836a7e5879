// The two documents that the support desk gets: the archive, and the summary of its gaps.
import json { Json }
import ./archive { Archive, Gap, Record }

// `records` counts those in the archive, and `missing` those in the ranges of `overwritten`.
pub data Summary is Json { records: Int, missing: Int, overwritten: List<Gap> }

pub fn summarize(archive: Archive) -> Summary {
  claim result.records == archive.records.size and result.overwritten == archive.gaps()
  claim result.missing == result.overwritten.sum(gap => gap.size)

  overwritten = archive.gaps()
  Summary { records: archive.records.size, missing: overwritten.sum(gap => gap.size), overwritten }
}

pub fn summary_json(archive: Archive) -> Text {
  claim json.try_decode<Summary>(result) == summarize(archive)

  json.encode(summarize(archive))
}

// Returns the archive as JSON Lines, with one record on each line.
pub fn archive_lines(archive: Archive) -> Text {
  // Cut at its newlines, it has each record in turn, and then nothing.
  claim has_lines_for(result.bytes.parts('\n'), archive.records)

  var lines = ""
  for at, record in archive.records {
    // There's a line for each record so far, and the last one has its newline.
    invariant has_lines_for(lines.bytes.parts('\n'), archive.records[..at])

    line = json.encode(record)
    proof one_more_line(lines.bytes, archive.records[..at], line.bytes, record)
    lines.add("{line}\n")
  }

  lines
}

spec fn has_lines_for(lines: [[u8]], records: [Record]) -> Bool {
  lines.size == records.size + 1
    and lines[records.size].is_empty()
    and every i, record in records { json.spells(lines[i], record) }
}

proof fn one_more_line(text: [u8], records: [Record], line: [u8], record: Record) {
  require has_lines_for(text.parts('\n'), records) and json.spells(line, record)
  claim has_lines_for((text + line + ['\n']).parts('\n'), records + [record])

  if text.size > 0 {
    start = text[..text.size - 1]
    prove text == start + ['\n'] + []
  }

  // The new line takes the place of the empty last part, and a new empty one follows it.
  prove (text + line + ['\n']).parts('\n') == text.parts('\n')[..records.size] + [line, []]
}

// Returns what the technician is told after an upload.
pub fn receipt(summary: Summary) -> Text {
  uploaded = "Uploaded {summary.records.with_noun("record")}"
  if summary.overwritten.is_empty() { return "{uploaded}, with no gaps." }
  gaps = summary.overwritten.size.with_noun("gap")
  "{uploaded}, with {summary.missing.with_noun("record")} overwritten in {gaps}."
}
