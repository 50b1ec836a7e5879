// What a record has besides its number and its event, which is passed on to the desk unread.
import json { Json }

// A JSON object on one line. It's sorted by name and has no spacing, so `==` ignores both, and its
// numbers are as the device wrote them.
pub type Fields { pub readonly text: Text } where not text.has('\n')

// It's saved as a string, so that it reads back exactly.
pub Fields is Json

// Parses any valid JSON. That may repeat a name, as when two damaged ones are mended alike.
pub fn parse_any(source: [u8]) -> json.Doc {
  options = json.Options { allow_duplicates: true, max_depth: 10_000, keep_deeper_raw: true }
  json.parse_with(source, options)
}

// Returns none if the record, from `parse_any`, has no other fields.
pub fn Fields.of_record(record: json.Node) -> Fields? {
  var others = record.entries().list()
  others.retain(member => member.name is not "seq" | "event")
  if others.is_empty() { return none }

  others.sort_by(member => member.name)
  var object = "\{"
  for i, member in others {
    if i > 0 { object.push(',') }
    object.add("{json.quote(member.name)}:")
    member.value.write_sorted_json(edit object)
  }

  Fields { text: object + "\}" }
}
