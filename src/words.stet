// Text that's loaded and stored a word at a time.

pub spec fn byte_of(word: u64, at: Int) -> u8 {
  require 0 <= at < 8

  u8.wrap(word >> (8 * at))
}

// A word's first byte is its lowest.
pub spec fn bytes_of(word: u64) -> [u8] {
  claim result.size == 8
  claim every at in 0..8 { result[at] == byte_of(word, at) }

  [
    u8.wrap(word),
    u8.wrap(word >> 8),
    u8.wrap(word >> 16),
    u8.wrap(word >> 24),
    u8.wrap(word >> 32),
    u8.wrap(word >> 40),
    u8.wrap(word >> 48),
    u8.wrap(word >> 56),
  ]
}

pub inline fn store(edit out: [u8], at: Size, word: u64) {
  require at + 8 <= out.size
  claim never panics
  claim out[..at] == (old out)[..at] and out[at..at + 8] == bytes_of(word)

  out.store_le64(at, word)
}

pub proof fn shift_drops_bytes(word: u64, count: Int) {
  require 0 <= count < 8
  claim bytes_of(word >> (8 * count))[..8 - count] == bytes_of(word)[count..]
}
