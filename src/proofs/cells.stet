// Why the eight bytes that end where a cell does are enough to read a usual amount.
part of cells

// Up to five digits, a point and two more digits.
spec fn is_usual(cell: [u8]) -> Bool {
  4 <= cell.size <= 8 and every at, byte in cell {
    if at == cell.size - 3 { byte == '.' } else { '0' <= byte <= '9' }
  }
}

spec fn usual_value(cell: [u8]) -> Int {
  require is_usual(cell)

  100 * value_of_digits(cell[..cell.size - 3], 10) + value_of_digits(cell[cell.size - 2..], 10)
}

// The cell has this size, and as much of it as fits is at the end of the word.
spec fn ends_with(word: u64, size: Int, cell: [u8]) -> Bool {
  cell.size == size and every at in 0..8 {
    if at >= 8 - size { byte_of(word, at) == cell[at + size - 8] }
  }
}

proof fn loads_the_end(bytes: [u8], start: Int, end: Int) {
  require 0 <= start <= end, 8 <= end <= bytes.size
  claim ends_with(bytes.load_le64(end - 8), end - start, bytes[start..end])

  prove every at in 0..8 { byte_of(bytes.load_le64(end - 8), at) == bytes[end - 8 + at] }
}

spec fn has_usual_end(word: u64, size: Int) -> Bool {
  4 <= size <= 8 and every at in 0..8 {
    if at == 5 {
      byte_of(word, at) == '.'
    } else {
      at < 8 - size or '0' <= byte_of(word, at) <= '9'
    }
  }
}

spec fn digit_at(word: u64, size: Int, at: Int) -> Int {
  require 0 <= at < 8

  if at < 8 - size { 0 } else { byte_of(word, at) - '0' }
}

spec fn end_value(word: u64, size: Int) -> Int {
  1_000_000 * digit_at(word, size, 0)
    + 100_000 * digit_at(word, size, 1)
    + 10_000 * digit_at(word, size, 2)
    + 1000 * digit_at(word, size, 3)
    + 100 * digit_at(word, size, 4)
    + 10 * digit_at(word, size, 6)
    + digit_at(word, size, 7)
}

proof fn std_reads_the_usual(cell: Str) {
  require is_usual(cell.bytes)
  claim Money.read(cell) is some(amount) and amount.units == usual_value(cell.bytes)
}

proof fn std_agrees(cell: [u8]) {
  claim if is_usual(cell) {
    amount_in(cell) == usual_value(cell) and 0 <= usual_value(cell) <= 99_999_99
  }

  value_is_small(cell)
  unfold amount_in(cell)
  if is_usual(cell) {
    prove every byte in cell { byte < 0x80 }
    prove is_utf8(cell)
    if cell.utf8() is some(text) { std_reads_the_usual(text) }
  }
}

proof fn value_is_small(cell: [u8]) {
  claim if is_usual(cell) { 0 <= usual_value(cell) <= 99_999_99 }

  if is_usual(cell) {
    unfold value_of_digits(cell[..cell.size - 3], 10) 6
    unfold value_of_digits(cell[cell.size - 2..], 10) 3
  }
}

proof fn word_has_amount(word: u64, size: Int, cell: [u8]) {
  require ends_with(word, size, cell)
  claim has_usual_end(word, size) == is_usual(cell)
  claim if is_usual(cell) { end_value(word, size) == usual_value(cell) }

  if 4 <= size <= 8 {
    prove every at in 0..size { cell[at] == byte_of(word, at + 8 - size) }
  }

  if is_usual(cell) {
    unfold value_of_digits(cell[..cell.size - 3], 10) 6
    unfold value_of_digits(cell[cell.size - 2..], 10) 3
    cases size
  }
}
