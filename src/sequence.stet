// Arithmetic on the device's 16-bit sequence numbers, which wrap around. A *count* is a sequence
// number that has been unwrapped, so it goes on past 65535.

pub const modulus = 65_536
pub const half = 32_768

// Returns the 16-bit number that the device gives the record with this count.
pub fn wrap(count: Int) -> u16 {
  claim (count - result) % 65_536 == 0

  u16(count.floor_mod(modulus))
}

// Returns how many records the device writes to get from the number `from` to the number `to`.
pub fn distance(from: u16, to: u16) -> Int {
  claim 0 <= result < 65_536 and (from + result) % 65_536 == to

  (Int(to) - Int(from)).floor_mod(modulus)
}

// Returns the count nearest to `last` that has the number `seq`. Of two that are equally near, it
// returns the later, since a log only moves forward.
pub fn unwrap(last: Int, seq: u16) -> Int {
  claim result.floor_mod(65_536) == seq
  claim last - 32_768 < result <= last + 32_768

  ahead = distance(wrap(last), seq)
  if ahead <= half { last + ahead } else { last - (modulus - ahead) }
}

// A record that's near the last one is never put in the wrong lap, wherever the rollover falls.
pub proof fn unwrap_recovers_the_true_count(last: Int, count: Int) {
  require last - 32_768 < count <= last + 32_768
  claim unwrap(last, wrap(count)) == count
}
