// Splits a piece of a CSV file into cells, and reads its amounts, with vector instructions. It only
// says whether the piece is valid. rows.stet says what's wrong with one that isn't.
part proofs/cells

import csv
import masks
import ./id_rules
import ./ids { Ids }
import ./input { Flawed, Money, amount_in }
import ./money
import ./words { byte_of }

// A cell is loaded as the eight bytes that end where it does, so there's room before the first.
pub const margin = 8

// Whole rows of a file, from `start` on. The bytes before that are line feeds.
pub data Piece { bytes: List<u8>, start: Size } where margin <= start <= bytes.size

pub fn Piece.of(rows: [u8]) -> Piece {
  var bytes = List.filled(margin, u8('\n'))
  bytes.extend(rows)
  Piece { bytes, start: margin }
}

// `Cells.amounts` gives these in place of a number of hundredths. The usual amounts are 0.00 to
// 99999.99, with both decimal places.
pub const unusual = -1
pub const empty = -2

// Cells are numbered along the rows, and each lies between its own `bounds` and the next one's. It
// has quotes only if it needs them.
pub type Cells { bytes: List<u8>, bounds: List<Size>, width: Size where it > 0 }

// Fails unless the piece is UTF-8 and CSV, with `width` cells in every row, and ends its last line.
pub fn Cells.of(take piece: Piece, width: Size) -> Cells {
  require width > 1

  // A row that stops short of its line feed may have lost some digits.
  claim if succeeds { (old piece).bytes.last() == '\n' }

  Piece { bytes, start } = take piece
  if bytes.last() != '\n' { fail Flawed {} }
  found = survey(bytes[start..])
  if not found.is_ascii and bytes.utf8() is none { fail Flawed {} }
  if found.has_quotes { return by_library(bytes, width) }
  if not found.has_returns { return by_separators(bytes, start, found, width) }

  unix = bytes.replace("\r\n", "\n")
  if unix.has('\r') { fail Flawed {} }
  by_separators(unix, start, found, width)
}

// The cell with this number.
spec fn Cells.numbered(self, cell: Int) -> [u8] {
  if not 0 <= cell < @bounds.size - 1 { return [] }
  (start, end) = (@bounds[cell] + 1, @bounds[cell + 1])
  if start <= end <= @bytes.size { @bytes[start..end] } else { [] }
}

pub spec fn Cells.cell(self, row: Int, column: Int) -> [u8] {
  opaque
  @numbered(row * @width + column)
}

// What `Cells.amounts` may give for a cell.
pub spec fn is_quick_reading(amount: Int, cell: [u8]) -> Bool {
  if cell.size == 0 { return amount == empty }
  amount == unusual or (0 <= amount <= 99_999_99 and amount_in(cell) == amount)
}

pub fn Cells.rows(self) -> Size { (@bounds.size - 1) / @width }

pub inline fn Cells.text(self, row: Size, column: Size) -> Str {
  claim @cell(row, column).utf8() == result

  cell = row * @width + column
  @bytes[@bounds[cell] + 1..@bounds[cell + 1]].utf8() else panic("the piece is UTF-8")
}

// Reads a column's cells from `first_row` on, as far as they're usual.
pub simd fn Cells.amounts(self, column: Size, first_row: Size, edit amounts: [Int]) {
  claim every row in 0..amounts.size {
    is_quick_reading(amounts[row], @cell(first_row + row, column))
  }

  bytes = @bytes[..]
  bounds = @bounds[..]
  var loaded = [u64(0); 64], sizes: [Size; 64] = [0; 64], cell = first_row * @width + column
  for first in 0..amounts.size by 64 {
    edit part = amounts[first..].first_items(64)
    for at in 0..part.size {
      invariant cell == (first_row + first + at) * @width + column
      invariant every done in 0..at {
        ends_with(loaded[done], sizes[done], @cell(first_row + first + done, column))
      }

      end = bounds[cell + 1]
      loaded[at] = bytes.load_le64(end - 8)
      sizes[at] = end - bounds[cell] - 1
      proof loads_the_end(bytes, bounds[cell] + 1, end)
      cell += @width
    }

    var found = [i32(0); 64]
    for at in 0..64 { found[at] = usual_amount(loaded[at], sizes[at]) }
    prove every at in 0..part.size {
      is_quick_reading(found[at], @cell(first_row + first + at, column))
    } by {
      word_has_amount(loaded[at], sizes[at], @cell(first_row + first + at, column))
      std_agrees(@cell(first_row + first + at, column))
    }

    for at, edit amount in part { amount = found[at] }
  }
}

// Replaces each of those amounts that's `unusual` with what `parse` makes of its cell.
pub inline fn Cells.parse_unusual(
  self,
  column: Size,
  first_row: Size,
  edit amounts: [Int],
  parse: fn(Str) -> Int?,
) {
  spec before = old amounts
  claim if succeeds {
    every row in 0..amounts.size {
      if before[row] == unusual {
        @cell(first_row + row, column).utf8() is some(text) and parse(text) == amounts[row]
      } else {
        amounts[row] == before[row]
      }
    }
  }

  for first in 0..amounts.size by 64 {
    invariant every row in 0..amounts.size {
      if row < first and before[row] == unusual {
        @cell(first_row + row, column).utf8() is some(text) and parse(text) == amounts[row]
      } else {
        amounts[row] == before[row]
      }
    }

    var rows = where_unusual(amounts[first..].first_items(64))
    while rows != 0 {
      invariant every at in 0..64 {
        if has_bit(rows, at) { before.get(first + at) == unusual }
      }

      invariant every row in 0..amounts.size {
        if row < first + 64 and before[row] == unusual and not has_bit(rows, row - first) {
          @cell(first_row + row, column).utf8() is some(text) and parse(text) == amounts[row]
        } else {
          amounts[row] == before[row]
        }
      }

      row = first + masks.first_set_bit(rows)
      amounts[row] = parse(@text(first_row + row, column)) else fail Flawed {}
      rows = masks.clear_first_set_bit(rows)
    }
  }
}

// Reads a column's cells from `first_row` on, however they're spelled. Fails unless each is `empty`
// or an amount that a total could have.
pub fn Cells.read_amounts(self, column: Size, first_row: Size, edit amounts: [Int]) {
  claim if succeeds {
    every row, amount in amounts {
      amount == empty
        or (0 <= amount <= money.max_total and amount_in(@cell(first_row + row, column)) == amount)
    }
  }

  @amounts(column, first_row, edit amounts)
  @parse_unusual(column, first_row, edit amounts, cell => Int(try input.parse_total(cell)))
}

simd fn where_unusual(amounts: [Int]) -> u64 {
  require amounts.size <= 64
  claim every at in 0..64 { has_bit(result, at) == (amounts.get(at) == unusual) }

  if amounts.size == 64 { return masks.bitmask_x64(at => amounts[at] == unusual) }
  var rows: u64 = 0
  for at, amount in amounts {
    rows |= if amount == unusual { u64(1) <<% at } else { 0 }
  }

  rows
}

// A spreadsheet would run this cell, whether or not it has quotes.
spec fn is_formula_cell(cell: [u8]) -> Bool {
  (cell.get(if cell.first() == '"' { 1 } else { 0 }) else 0) is '=' | '+' | '-' | '@'
}

// Fails if an id breaks a rule in id_rules.stet. Refuse nothing else here, since `source.read_text`
// panics unless Rows.next then finds the mistake too.
pub simd fn Cells.ids(self, column: Size, first_row: Size, rows: Size) -> Ids {
  claim if succeeds {
    result.keys.size == rows
      and every row in 0..rows { result.cell(row) == @cell(first_row + row, column) }
  }

  claim if succeeds {
    every row in 0..rows { not is_formula_cell(@cell(first_row + row, column)) }
  }

  // No id has swallowed the next line.
  claim if succeeds {
    every row in 0..rows {
      every byte in @cell(first_row + row, column) { byte is not '\n' | '\r' }
    }
  }

  bytes = @bytes[..]
  bounds = @bounds[..]
  var found = Ids(capacity: rows), cell = first_row * @width + column
  for row in 0..rows {
    invariant found.keys.size == row and cell == (first_row + row) * @width + column
    invariant every done in 0..row { found.cell(done) == @cell(first_row + done, column) }

    text = bytes[bounds[cell] + 1..]
    size = bounds[cell + 1] - bounds[cell] - 1
    if not id_rules.is_plainly_fine(text, size) { check_id(text[..size]) }
    found.push(text, size)
    cell += @width
  }

  found.shrink_to_fit()
  found
}

fn check_id(cell: [u8]) {
  // Ids.push needs this, since it pads a short id with 0xff. No UTF-8 has that byte.
  claim every byte in cell { byte != 0xff }
  claim if succeeds {
    every byte in cell { byte >= ' ' }
  }

  // A quote that's inside the id stays doubled, which makes no difference to the rules.
  written = cell.utf8() else panic("the piece is UTF-8")
  id = written.trim_prefix("\"").trim_suffix("\"")
  if id_rules.fault_in(id) is not none { fail Flawed {} }
}

data Survey { commas: Size, lines: Size, is_ascii: Bool, has_quotes: Bool, has_returns: Bool }

inline fn where_is(block: [u8], wanted: u8) -> u64 {
  require block.size == 64

  masks.bitmask_x64(at => block[at] == wanted)
}

// The text's last few bytes, and zeros to make them up to a block.
fn last_block(text: [u8]) -> [u8; 64] {
  claim every lane in 0..64 {
    result[lane] == (text.get(text.size - text.size % 64 + lane) else 0)
  }

  var block = [u8(0); 64]
  rest = text.last_items(text.size % 64)
  block[..rest.size].copy_from(rest)
  block
}

simd fn survey(text: [u8]) -> Survey {
  var commas = 0, lines = 0, high: u64 = 0, quotes: u64 = 0, returns: u64 = 0
  last = last_block(text)
  for at in 0..=text.size by 64 {
    block = if at + 64 <= text.size { text[at..at + 64] } else { last[..] }
    commas += where_is(block, ',').count_ones()
    lines += where_is(block, '\n').count_ones()
    high |= masks.bitmask_x64(lane => block[lane] >= 0x80)
    quotes |= where_is(block, '"')
    returns |= where_is(block, '\r')
  }

  Survey { commas, lines, is_ascii: high == 0, has_quotes: quotes != 0, has_returns: returns != 0 }
}

// After the first, these are all the commas and line feeds from `start` to `end`, in order.
spec fn are_bounds(bounds: [Size], bytes: [u8], start: Int, end: Int) -> Bool {
  bounds.size > 0
    and bounds[0] == start - 1
    and bounds[bounds.size - 1] < end
    and (every k in 1..bounds.size {
      bounds[k - 1] < bounds[k]
        and is_separator(bytes, bounds[k])
        and has_no_separator(bytes, bounds[k - 1] + 1, bounds[k])
    })
    and has_no_separator(bytes, bounds[bounds.size - 1] + 1, end)
}

spec fn is_separator(bytes: [u8], at: Int) -> Bool { (bytes.get(at) else 0) is ',' | '\n' }

spec fn has_no_separator(bytes: [u8], from: Int, to: Int) -> Bool {
  every at in from..to { not is_separator(bytes, at) }
}

// For a piece that has no quotes or carriage returns.
fn by_separators(take bytes: List<u8>, start: Size, found: Survey, width: Size) -> Cells {
  rows = found.lines

  // There's a blank line, or else a mistake.
  if found.commas != rows * (width - 1) { return by_library(bytes, width) }

  bounds = find_bounds(bytes, start, rows * width)
  for row in 1..=rows {
    if bytes[bounds[row * width]] != '\n' { return by_library(bytes, width) }
  }

  Cells { bytes, bounds, width }
}

simd fn find_bounds(bytes: [u8], start: Size, cells: Size) -> List<Size> {
  claim are_bounds(result, bytes, start, bytes.size)

  // Each block writes more bounds than it has, rather than branch on how many that is.
  var bounds: List<Size> = List.filled(1 + cells + 64, 0), count = 1
  bounds[0] = start - 1
  last = last_block(bytes[start..])
  for number in 0..(bytes.size - start) / 64 + 1 {
    at = start + 64 * number
    block = if at + 64 <= bytes.size { bytes[at..at + 64] } else { last[..] }
    prove every lane in 0..64 { block[lane] == (bytes.get(at + lane) else 0) }
    separators = where_separators_are(block)
    spec before = bounds[..count]
    list_set_bits(separators, at, edit bounds[count..count + 64])
    count += separators.count_ones()
    proof adds_a_block(
      before,
      bounds[..count],
      bytes,
      start,
      at,
      separators,
      separators.count_ones(),
    )
    proof clears_all(separators, separators.count_ones())
  }

  bounds.truncate(count)
  bounds
}

inline fn where_separators_are(block: [u8]) -> u64 {
  require block.size == 64
  claim every lane in 0..64 { has_bit(result, lane) == (block[lane] is ',' | '\n') }

  where_is(block, ',') | where_is(block, '\n')
}

inline fn list_set_bits(mask: u64, at: Size, edit next: [Size]) {
  require next.size == 64
  claim every k in 0..mask.count_ones() { next[k] == at + cleared(mask, k).trailing_zeros() }

  var rest = mask
  for k in 0..12 {
    invariant rest == cleared(mask, k)
      and every done in 0..k { next[done] == at + cleared(mask, done).trailing_zeros() }

    next[k] = at + rest.trailing_zeros()
    rest &= rest -% 1
  }

  for first in 12..64 by 4 {
    invariant rest == cleared(mask, first)
      and every done in 0..first { next[done] == at + cleared(mask, done).trailing_zeros() }

    proof clears_all(mask, first)
    if rest == 0 { break }
    for k in 0..4 {
      invariant rest == cleared(mask, first + k)
        and every done in 0..first + k { next[done] == at + cleared(mask, done).trailing_zeros() }

      next[first + k] = at + rest.trailing_zeros()
      rest &= rest -% 1
    }
  }
}

fn by_library(piece: [u8], width: Size) -> Cells {
  var reader = csv.reader(piece.utf8() else panic("the piece is UTF-8"), ',')
  reader.max_cells = width
  var bytes = List.filled(margin, u8('\n')), bounds: List<Size> = [margin - 1]
  while (reader.next() catch _ { fail Flawed {} }) {
    if reader.row.size != width { fail Flawed {} }
    for cell in reader.row {
      ids.add_cell(edit bytes, cell)
      bounds.push(bytes.size)
      bytes.push(',')
    }
  }

  Cells { bytes, bounds, width }
}

// The cell is the last `size` bytes of the word, so its last digit is the word's top byte.
inline fn usual_amount(word: u64, whole_size: Size) -> i32 {
  claim result
    == if has_usual_end(word, whole_size) {
      end_value(word, whole_size)
    } else if whole_size == 0 {
      empty
    } else {
      unusual
    }

  size = u32(min(whole_size, 9))

  // Each digit becomes its own value, and the point and the bytes before the cell become 0.
  before = 8 * (8 - min(size, 8))
  front = (u32.wrap(word) ^ 0x3030_3030) & if before < 32 { u32.max_value() <<% before } else { 0 }
  back = u32(word >> 32) ^ 0x3030_2e30

  // Anything more than that sets the top bit of its byte.
  excess = ((front +% 0x7676_7676) | front | (back +% 0x7676_7f76) | back) & 0x8080_8080
  last_three = (back & 0xffff_0000) | ((back & 0xff) << 8)
  prove (excess == 0 and 4 <= size <= 8) == has_usual_end(word, size) by bits
  prove if has_usual_end(word, size) {
    (every at in 0..4 { byte_of(front, at) == digit_at(word, size, at) })
      and byte_of(last_three, 0) == 0
      and byte_of(last_three, 1) == digit_at(word, size, 4)
      and byte_of(last_three, 2) == digit_at(word, size, 6)
      and byte_of(last_three, 3) == digit_at(word, size, 7)
  } by bits

  amount = four_digits(front) * 1000 + four_digits(last_three)
  other: i32 = if size == 0 { empty } else { unusual }
  if (excess == 0) & (4 <= size) & (size <= 8) { i32(amount) } else { other }
}

// The first digit is in the lowest byte. Each product adds neighbors together, and what wraps is
// left over from that.
inline fn four_digits(digits: u32) -> u32 {
  claim if every at in 0..4 { byte_of(digits, at) <= 9 } {
    result
      == 1000 * byte_of(digits, 0)
        + 100 * byte_of(digits, 1)
        + 10 * byte_of(digits, 2)
        + byte_of(digits, 3)
  } by bits

  pairs = ((digits *% (10 * 256 + 1)) >> 8) & 0x00ff_00ff
  (pairs *% (100 * 65_536 + 1)) >> 16
}
