// Frames the pages in a file, so that a reader can tell a last one that's cut short from damage.
//
// A frame is a marker, four 32-bit numbers and a text. The numbers are the checksum of all the
// earlier texts, that checksum with this text added, the text's size, and a checksum of the header
// up to there.
import crc

// No text has the byte 0xff, so a device can't put a marker in an event.
const marker: [u8] = [0xff, 'p', 'a', 'g', 'e', 0xff, 0x00, 0xff]
const header_size = 24

// The number of bytes in a run of whole frames, and the checksum of their texts.
pub data End { size: Size = 0, checksum: u32 = 0 }

// Something is wrong before the last frame.
pub data Damaged {}

data Header { previous: u32, checksum: u32, text_size: u32 }

// Returns the frame that follows `end`, and the end that it makes.
pub fn encode(end: End, text: Str) -> (List<u8>, End) {
  claim result.0.size == 24 + text.size and result.0[24..] == text.bytes
  claim result.1.size == end.size + result.0.size

  checksum = crc.crc32c(end.checksum, text)
  var frame = copy marker
  frame.put_be32(end.checksum)
  frame.put_be32(checksum)
  frame.put_be32(u32(text.size))
  frame.put_be32(crc.crc32c(0, frame))
  frame.extend(text)
  (frame, End { size: end.size + header_size + text.size, checksum })
}

// Returns the texts of the whole frames, and where those end. What's left is a last frame that was
// cut short, or that a power cut left with holes.
pub fn split(bytes: [u8]) -> (List<[u8]>, End) {
  claim if succeeds { result.1.size <= bytes.size }

  var texts = List<[u8]>(), end = End {}
  while header_of(bytes[end.size..]) is some(header) {
    if header.previous != end.checksum { fail Damaged {} }

    text_end = end.size + header_size + header.text_size
    text = bytes.slice(end.size + header_size, text_end) else break
    if crc.crc32c(end.checksum, text) != header.checksum {
      if text_end < bytes.size { fail Damaged {} }
      break
    }

    texts.push(text)
    end = End { size: text_end, checksum: header.checksum }
  }

  // A frame is only written once the one before it is on disk, so a bad one has to be the last.
  if end.size < bytes.size and bytes[end.size + 1..].contains(marker) { fail Damaged {} }

  (texts, end)
}

fn header_of(bytes: [u8]) -> Header? {
  checked = try bytes.slice(0, header_size - 4)
  if not checked.starts_with(marker) or bytes.be32(checked.size) != crc.crc32c(0, checked) {
    return none
  }

  Header {
    previous: try bytes.be32(8),
    checksum: try bytes.be32(12),
    text_size: try bytes.be32(16),
  }
}
