// Returns the frames of these texts, each by itself.
fn frames_of(texts: [Text]) -> List<List<u8>> {
  var frames = List<List<u8>>(), end = End {}
  for text in texts {
    (frame, next) = encode(end, text)
    frames.push(frame)
    end = next
  }

  frames
}

fn texts_in(bytes: [u8]) -> List<Text> { split(bytes).0.map(text => text.utf8_lossy()) }

const sample: List<Text> = ["first", "", "third\n", "fourth"]

test "any texts read back, and the next frame can follow them" (texts: List<Text>, next: Text) {
  bytes = frames_of(texts).join([])
  (_, end) = split(bytes)
  expect texts_in(bytes) == texts and end.size == bytes.size
  expect texts_in(bytes + encode(end, next).0) == texts + [next]
}

test "a cut keeps the frames before it" {
  frames = frames_of(sample)
  whole = each(0..frames.size)
  kept = frames[..whole].join([])
  bytes = kept + frames[whole][..each(0..frames[whole].size)]
  expect texts_in(bytes) == sample[..whole] and split(bytes).1.size == kept.size
}

test "a changed or lost byte is damage, unless it's in the last frame" {
  frames = frames_of(sample)
  var bytes = frames.join([])
  at = each(0..bytes.size)
  is_in_last = at >= bytes.size - frames[3].size
  if each(true, false) { bytes[at] ^= each(u8(1), 0x80, 0xff) } else { _ = bytes.remove(at) }

  if is_in_last {
    expect texts_in(bytes) == sample[..3]
  } else {
    expect split(bytes) fails Damaged {}
  }
}

test "a byte that's added before the last frame is damage" {
  frames = frames_of(sample)
  var bytes = frames.join([])
  bytes.insert(each(0..=bytes.size - frames[3].size), '?')
  expect split(bytes) fails Damaged {}
}

test "holes anywhere in the last frame only lose that frame" (text: Text, holes: List<Bool>) {
  frames = frames_of(["first", text])
  var last = copy frames[1]
  for i, is_hole in holes.first_items(last.size) {
    if is_hole { last[i] = 0 }
  }

  expect texts_in(frames[0] + last) == if last == frames[1] { ["first", text] } else { ["first"] }
}

test "a hole that runs from one frame's text into the last frame is damage" {
  frames = frames_of(sample)
  var bytes = frames.join([])
  for i in bytes.size - frames[3].size - 1..bytes.size { bytes[i] = 0 }
  expect split(bytes) fails Damaged {}
}

test "a frame that's left out, repeated, moved or from another file is damage" {
  [a, b, c] = frames_of(["a", "b", "c"]) else panic("there are three")
  other = frames_of(["a", "x"])[1]
  expect split(each(a + c, b + c, a + b + b, a + c + b, a + other + c)) fails Damaged {}
}
