// A later release has to give a saved read the same key. This one was worked out with Python.
test "a key from the contents never changes" {
  expect "{key_of(["C-1", `{}`, ""])}" == "3bb5ea8a-3ee7-8f13-8839-d85bfcfdc943"
}

test "other parts have another key" (first: List<Text>, second: List<Text>) {
  expect (key_of(first.map(part => part[..])) == key_of(second.map(part => part[..])))
    == (first == second)
}

test "text that moves from one part to the next changes the key" {
  expect key_of(["C-1", "2"]) != key_of(["C-", "12"])
}
