// Turns columns of amounts into text with vector instructions, a tile of rows at a time.
//
// The text comes in words of up to eight bytes. An amount's last word has up to six digits, the
// point and the separator, as in "2345.67,". If a column has larger amounts, each of its rows has a
// word before that for the other digits, which may be empty.
import ./money { Total }

pub const tile_rows = 64
pub const words_in_a_group = 4

pub type WordSize = u8 where it <= 8

// One word for each row of a tile. A word's first byte is its lowest.
pub data Words {
  text: [u64; tile_rows] = [0; tile_rows],
  sizes: [WordSize; tile_rows] = [0; tile_rows],
}

// A column's amounts in one tile.
pub type Amounts = [u32; tile_rows]

const one_word_limit = 10_000_00

// How many words a column needs, or none if an amount doesn't fit in a lane.
pub fn words_for(largest: Total) -> Size? {
  if largest > u32.max_value() { none } else if largest >= one_word_limit { 2 } else { 1 }
}

type FourDigits = u16 where it < 10_000
type TwoDigits = u16 where it < 100
type Zeros = u8 where it <= 4

// Of four digits. The last one stays even if it's a zero.
inline fn leading_zeros(number: u32) -> Zeros {
  if number < 10 { 3 } else if number < 100 { 2 } else if number < 1000 { 1 } else { 0 }
}

// The first digit is in the lower byte.
inline fn two_digits(number: TwoDigits) -> u16 {
  tens = number / 10
  tens | ((number - tens * 10) << 8) | 0x3030
}

// The word that ends each amount. Each step has a loop of its own, so that it runs in the narrowest
// lanes that it can.
pub inline fn spell_last(amounts: Amounts, separator: u8, edit last: Words) {
  var wholes: [FourDigits; tile_rows] = [0; tile_rows]
  var cents: [TwoDigits; tile_rows] = [0; tile_rows]
  var zeros: [Zeros; tile_rows] = [0; tile_rows]
  for row in 0..tile_rows {
    amount = amounts[row]
    wholes[row] = u16(amount / 100 % 10_000)
    cents[row] = u16(amount % 100)
    zeros[row] = leading_zeros(amount / 100)
  }

  var first = [u16(0); tile_rows], second = [u16(0); tile_rows], third = [u16(0); tile_rows]
  for row in 0..tile_rows {
    first[row] = two_digits(wholes[row] / 100)
    second[row] = two_digits(wholes[row] % 100)
    third[row] = two_digits(cents[row])
  }

  punctuation = (u64('.') << 32) | (u64(separator) << 56)
  for row in 0..tile_rows {
    digits = u64(first[row]) | (u64(second[row]) << 16) | (u64(third[row]) << 40)
    last.text[row] = (digits | punctuation) >> (8 * Int(zeros[row]))
  }

  for row in 0..tile_rows { last.sizes[row] = 8 - zeros[row] }
}

// The word before that.
pub inline fn spell_first(amounts: Amounts, edit first: Words) {
  var highs: [FourDigits; tile_rows] = [0; tile_rows]
  for row in 0..tile_rows { highs[row] = u16(amounts[row] / one_word_limit) }
  var digits = [u32(0); tile_rows], zeros: [Zeros; tile_rows] = [0; tile_rows]
  for row in 0..tile_rows {
    high = highs[row]
    digits[row] = u32(two_digits(high / 100)) | (u32(two_digits(high % 100)) << 16)
    zeros[row] = if high == 0 { 4 } else { leading_zeros(high) }
  }

  for row in 0..tile_rows { first.text[row] = u64(digits[row]) >> (8 * Int(zeros[row])) }
  for row in 0..tile_rows { first.sizes[row] = 4 - zeros[row] }
}
