// The two documents that the support desk gets: the archive, and the summary of its gaps.
import json { Json }
import ./archive { Archive, Gap, Reading, Record }

// `records` counts those in the archive, and `missing` those in the ranges of `overwritten`.
pub data Summary { records: Int, missing: Int, overwritten: List<Gap>, partial: Bool = false }
pub Summary is Json { omits_defaults = true }

pub fn summarize(archive: Archive, is_finished: Bool) -> Summary {
  claim result.records == archive.records.size
  claim result.overwritten == archive.gaps()
  claim result.missing == result.overwritten.sum(gap => gap.size)
  claim result.partial == not is_finished

  overwritten = archive.gaps()
  Summary {
    records: archive.records.size,
    missing: overwritten.sum(gap => gap.size),
    overwritten,
    partial: not is_finished,
  }
}

pub fn summary_json(reading: Reading) -> Text {
  claim json.try_decode<Summary>(result) == summarize(reading.archive, reading.is_finished)

  json.encode(summarize(reading.archive, reading.is_finished))
}

// The whole line of a record that has no other fields.
data Head is Json { sequence: Int, event: Text }

// Whether `line` reads back as the record's count and event, with any fields as its last member.
spec fn is_line_for(line: [u8], record: Record) -> Bool {
  head = Head { sequence: record.sequence, event: record.event }
  fields = record.fields else return json.spells(line, head)
  ending = `,"fields":`.bytes + fields.text.bytes + ['}']
  line.ends_with(ending) and json.spells(line[..line.size - ending.size] + ['}'], head)
}

fn line_for(record: Record) -> Text {
  claim is_line_for(result.bytes, record) and not result.has('\n')

  head = json.encode(Head { sequence: record.sequence, event: record.event })
  fields = record.fields else return head
  unclosed = head.strip_suffix("\}") else panic("an object ends with a brace")
  "{unclosed},\"fields\":{fields.text}\}"
}

// Returns the archive as JSON Lines, with one record on each line.
pub fn archive_lines(archive: Archive) -> Text {
  // Cut at its newlines, it has each record in turn, and then nothing.
  claim has_lines_for(result.bytes.parts('\n'), archive.records)

  var lines = ""
  for at, record in archive.records {
    // There's a line for each record so far, and the last one has its newline.
    invariant has_lines_for(lines.bytes.parts('\n'), archive.records[..at])

    line = line_for(record)
    proof one_more_line(lines.bytes, archive.records[..at], line.bytes, record)
    lines.add("{line}\n")
  }

  lines
}

spec fn has_lines_for(lines: [[u8]], records: [Record]) -> Bool {
  lines.size == records.size + 1
    and lines[records.size].is_empty()
    and every i, record in records { is_line_for(lines[i], record) }
}

proof fn one_more_line(text: [u8], records: [Record], line: [u8], record: Record) {
  require has_lines_for(text.parts('\n'), records) and is_line_for(line, record)
  require not line.has('\n')
  claim has_lines_for((text + line + ['\n']).parts('\n'), records + [record])

  if text.size > 0 {
    start = text[..text.size - 1]
    prove text == start + ['\n'] + []
  }

  // The new line takes the place of the empty last part, and a new empty one follows it.
  prove (text + line + ['\n']).parts('\n') == text.parts('\n')[..records.size] + [line, []]
}

// Returns what the technician is told at the end of a run. `verb` says what was done.
pub fn receipt(verb: Str, summary: Summary) -> Text {
  done = "{verb} {summary.records.with_noun("record")}"
  warning = if summary.partial { " The read is unfinished." } else { "" }
  if summary.overwritten.is_empty() { return "{done}, with no gaps.{warning}" }
  gaps = summary.overwritten.size.with_noun("gap")
  "{done}, with {summary.missing.with_noun("record")} overwritten in {gaps}.{warning}"
}
