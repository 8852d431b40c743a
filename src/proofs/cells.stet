// Why the eight bytes that end where a cell does are enough to read a usual amount, and why a
// block's mask gives its separators.
part of cells

// Up to five digits, a point and two more digits.
spec fn is_usual(cell: [u8]) -> Bool {
  4 <= cell.size <= 8 and every at, byte in cell {
    if at == cell.size - 3 { byte == '.' } else { '0' <= byte <= '9' }
  }
}

spec fn usual_value(cell: [u8]) -> Int {
  require is_usual(cell)

  100 * value_of_digits(cell[..cell.size - 3], 10) + value_of_digits(cell[cell.size - 2..], 10)
}

// The cell has this size, and as much of it as fits is at the end of the word.
spec fn ends_with(word: u64, size: Int, cell: [u8]) -> Bool {
  cell.size == size and every at in 0..8 {
    if at >= 8 - size { byte_of(word, at) == cell[at + size - 8] }
  }
}

proof fn loads_the_end(bytes: [u8], start: Int, end: Int) {
  require 0 <= start <= end, 8 <= end <= bytes.size
  claim ends_with(bytes.load_le64(end - 8), end - start, bytes[start..end])
}

spec fn has_usual_end(word: u64, size: Int) -> Bool {
  4 <= size <= 8 and every at in 0..8 {
    if at == 5 {
      byte_of(word, at) == '.'
    } else {
      at < 8 - size or '0' <= byte_of(word, at) <= '9'
    }
  }
}

spec fn digit_at(word: u64, size: Int, at: Int) -> Int {
  require 0 <= at < 8

  if at < 8 - size { 0 } else { byte_of(word, at) - '0' }
}

spec fn end_value(word: u64, size: Int) -> Int {
  1_000_000 * digit_at(word, size, 0)
    + 100_000 * digit_at(word, size, 1)
    + 10_000 * digit_at(word, size, 2)
    + 1000 * digit_at(word, size, 3)
    + 100 * digit_at(word, size, 4)
    + 10 * digit_at(word, size, 6)
    + digit_at(word, size, 7)
}

proof fn std_reads_the_usual(cell: Str) {
  require is_usual(cell.bytes)
  claim Money.read(cell) is some(amount) and amount.units == usual_value(cell.bytes)
}

proof fn std_agrees(cell: [u8]) {
  claim if is_usual(cell) {
    amount_in(cell) == usual_value(cell) and 0 <= usual_value(cell) <= 99_999_99
  }

  value_is_small(cell)
  if is_usual(cell) {
    if cell.utf8() is some(text) { std_reads_the_usual(text) }
  }
}

proof fn value_is_small(cell: [u8]) {
  claim if is_usual(cell) { 0 <= usual_value(cell) <= 99_999_99 }
}

proof fn word_has_amount(word: u64, size: Int, cell: [u8]) {
  require ends_with(word, size, cell)
  claim has_usual_end(word, size) == is_usual(cell)
  claim if is_usual(cell) { end_value(word, size) == usual_value(cell) }
}

// The mask without its lowest `count` set bits.
spec fn cleared(mask: u64, count: Int) -> u64 {
  if count <= 0 { return mask }
  rest = cleared(mask, count - 1)
  rest & (rest -% 1)
}

proof fn clears_one(mask: u64) {
  claim (mask == 0) == (mask.count_ones() == 0)
  claim (mask & (mask -% 1)).count_ones() == max(mask.count_ones() - 1, 0)
}

proof fn clears_all(mask: u64, count: Int) {
  require count >= 0
  claim cleared(mask, count).count_ones() == max(mask.count_ones() - count, 0)
  claim (cleared(mask, count) == 0) == (count >= mask.count_ones())

  if count > 0 {
    clears_all(mask, count - 1)
    clears_one(cleared(mask, count - 1))
  }

  clears_one(cleared(mask, count))
}

proof fn clears_the_lowest(mask: u64) {
  spec lowest = mask.trailing_zeros()
  claim if mask != 0 { 0 <= lowest < 64 and has_bit(mask, lowest) } by bits
  claim every lane in 0..64 { lane >= lowest or not has_bit(mask, lane) } by bits
  claim every lane in 0..64 {
    has_bit(mask & (mask -% 1), lane) == (has_bit(mask, lane) and lane != lowest)
  } by bits
}

proof fn adds_a_block(
  before: [Size],
  after: [Size],
  bytes: [u8],
  start: Int,
  at: Int,
  mask: u64,
  count: Int,
) {
  require are_bounds(before, bytes, start, at), 0 <= count <= mask.count_ones()
  require after.size >= before.size + count, after[..before.size] == before
  require every lane in 0..64 { has_bit(mask, lane) == is_separator(bytes, at + lane) }
  require every k in 0..count {
    after[before.size + k] == at + cleared(mask, k).trailing_zeros()
  }

  spec end = if count == 0 { at } else { after[before.size + count - 1] + 1 }
  claim at <= end <= at + 64 and are_bounds(after[..before.size + count], bytes, start, end)
  claim every lane in 0..64 {
    has_bit(cleared(mask, count), lane) == (at + lane >= end and has_bit(mask, lane))
  }

  claim if cleared(mask, count) == 0 { has_no_separator(bytes, end, at + 64) }

  if count > 0 {
    adds_a_block(before, after, bytes, start, at, mask, count - 1)
    rest = cleared(mask, count - 1)
    clears_all(mask, count - 1)
    clears_the_lowest(rest)
    last = after[before.size + count - 2]

    // No separator lies between the last two bounds.
    prove every passed in max(last + 1, at)..end - 1 { not is_separator(bytes, passed) }
  }
}
