// Turns columns of amounts into text with vector instructions, a tile of rows at a time.
//
// The text comes in words of up to eight bytes. An amount's last word has up to six digits, the
// point and the separator, as in "2345.67,". If a column has larger amounts, each of its rows has a
// word before that for the other digits, which may be empty.
import ./digits { last_four, last_two, zeros_in }
import ./money { Total, amount_text }
import ./words { bytes_of }

pub const tile_rows = 64
pub const words_in_a_group = 4

pub type WordSize = u8 where it <= 8

// One word for each row of a tile. A word's first byte is its lowest.
pub data Words {
  text: [u64; tile_rows] = [0; tile_rows],
  sizes: [WordSize; tile_rows] = [0; tile_rows],
}

pub spec fn Words.bytes(self, row: Int) -> [u8] {
  require 0 <= row < tile_rows

  bytes_of(@text[row])[..@sizes[row]]
}

// How much of an amount's text goes in the word before the last.
pub spec fn overflow(amount: Int) -> Int { max(amount_text(amount).size - 7, 0) }

// A column's amounts in one tile.
pub type Amounts = [u32; tile_rows]

pub const one_word_limit = 10_000_00

// How many words a column needs, or none if an amount doesn't fit in a lane.
pub fn words_for(largest: Total) -> Size? {
  if largest > u32.max_value() { none } else if largest >= one_word_limit { 2 } else { 1 }
}

pub type FourDigits = u16 where it < 10_000
pub type TwoDigits = u16 where it < 100
type Zeros = u8 where it <= 4

// Of four digits. The last one stays even if it's a zero.
inline fn leading_zeros(number: u32) -> Zeros {
  if number < 10 { 3 } else if number < 100 { 2 } else if number < 1000 { 1 } else { 0 }
}

// The first digit is in the lower byte.
inline fn two_digits(number: TwoDigits) -> u16 {
  claim pair(result) == last_two(number)

  tens = number / 10
  tens | ((number - tens * 10) << 8) | 0x3030
}

spec fn pair(two: u16) -> [u8] { [u8.wrap(two), u8.wrap(two >> 8)] }

inline fn last_word(first: u16, second: u16, cents: u16, separator: u8, zeros: Zeros) -> u64 {
  claim bytes_of(result)[..8 - zeros]
    == (pair(first) + pair(second))[zeros..] + ['.'] + pair(cents) + [separator]

  punctuation = (u64('.') << 32) | (u64(separator) << 56)
  word = u64(first) | (u64(second) << 16) | (u64(cents) << 40) | punctuation
  prove bytes_of(word) == pair(first) + pair(second) + ['.'] + pair(cents) + [separator]
  proof words.shift_drops_bytes(word, zeros)
  word >> (8 * Int(zeros))
}

pub inline fn four_digits(high: FourDigits) -> u32 {
  claim bytes_of(result)[..4] == last_four(high)

  u32(two_digits(high / 100)) | (u32(two_digits(high % 100)) << 16)
}

// The point, the cents and a comma.
pub fn ending(cents: TwoDigits) -> u32 {
  claim bytes_of(result)[..4] == ['.'] + last_two(cents) + [',']

  u32('.') | (u32(two_digits(cents)) << 8) | (u32(',') << 24)
}

proof fn splits_in_two(amount: u32) {
  spec high = amount / one_word_limit
  claim amount_text(amount)[..overflow(amount)]
    == last_four(high)[if high == 0 { 4 } else { zeros_in(high) }..]
  claim amount_text(amount)[overflow(amount)..]
    == last_four(amount / 100 % 10_000)[zeros_in(amount / 100)..] + ['.'] + last_two(amount % 100)

  digits.ends_in_cents(amount)
  digits.ends_in_four_digits(amount / 100)
}

pub proof fn fits_in_its_words(amount: u32) {
  claim amount_text(amount).size <= 11
  claim if amount < one_word_limit { overflow(amount) == 0 }

  splits_in_two(amount)
}

// The word that ends each amount. Each step has a loop of its own, so that it runs in the narrowest
// lanes that it can.
pub inline fn spell_last(amounts: Amounts, separator: u8, edit last: Words) {
  claim never panics
  claim every row in 0..tile_rows {
    last.bytes(row) == amount_text(amounts[row])[overflow(amounts[row])..] + [separator]
  }

  var wholes: [FourDigits; tile_rows] = [0; tile_rows]
  var cents: [TwoDigits; tile_rows] = [0; tile_rows]
  var zeros: [Zeros; tile_rows] = [0; tile_rows]
  for row in 0..tile_rows {
    amount = amounts[row]
    wholes[row] = u16(amount / 100 % 10_000)
    cents[row] = u16(amount % 100)
    zeros[row] = leading_zeros(amount / 100)
  }

  var first = [u16(0); tile_rows], second = [u16(0); tile_rows], third = [u16(0); tile_rows]
  for row in 0..tile_rows {
    first[row] = two_digits(wholes[row] / 100)
    second[row] = two_digits(wholes[row] % 100)
    third[row] = two_digits(cents[row])
  }

  for row in 0..tile_rows {
    last.text[row] = last_word(first[row], second[row], third[row], separator, zeros[row])
  }

  for row in 0..tile_rows { last.sizes[row] = 8 - zeros[row] }
  prove every row in 0..tile_rows {
    last.bytes(row) == amount_text(amounts[row])[overflow(amounts[row])..] + [separator]
  } by {
    splits_in_two(amounts[row])
    prove pair(first[row]) + pair(second[row]) == last_four(wholes[row])
  }
}

// The word before that.
pub inline fn spell_first(amounts: Amounts, edit first: Words) {
  claim never panics
  claim every row in 0..tile_rows {
    first.bytes(row) == amount_text(amounts[row])[..overflow(amounts[row])]
  }

  var highs: [FourDigits; tile_rows] = [0; tile_rows]
  for row in 0..tile_rows { highs[row] = u16(amounts[row] / one_word_limit) }
  var spelled = [u32(0); tile_rows], zeros: [Zeros; tile_rows] = [0; tile_rows]
  for row in 0..tile_rows {
    high = highs[row]
    spelled[row] = four_digits(high)
    zeros[row] = if high == 0 { 4 } else { leading_zeros(high) }
  }

  for row in 0..tile_rows { first.text[row] = u64(spelled[row]) >> (8 * Int(zeros[row])) }
  for row in 0..tile_rows { first.sizes[row] = 4 - zeros[row] }
  prove every row in 0..tile_rows {
    first.bytes(row) == amount_text(amounts[row])[..overflow(amounts[row])]
  } by {
    splits_in_two(amounts[row])
    words.shift_drops_bytes(spelled[row], zeros[row])
    prove bytes_of(spelled[row])[..4] == last_four(highs[row])
  }
}
