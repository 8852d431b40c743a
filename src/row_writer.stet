// Writes CSV that's mostly amounts. They never need quotes, so their digits go straight into the
// output, eight at a time. Every cell is followed by a comma, and the end of a row replaces the
// last.
import ./amount_words { Amounts, Words, tile_rows, words_in_a_group }
import ./ids { Ids }
import ./money { Cents, Total }

// The 19 digits of the largest Int, a point and a comma.
const room_for_amount = 21

// The output is the first `size` bytes of `buffer`. The rest is room to write in.
pub type RowWriter { buffer: List<u8> = [], size: Size = 0 }

pub fn RowWriter.new() -> RowWriter { RowWriter {} }

pub fn RowWriter.bytes(self) -> [u8] { @buffer[..@size] }

// Keeps the memory for the next rows.
pub fn RowWriter.clear(edit self) { @size = 0 }

inline fn RowWriter.make_room(edit self, room: Size) {
  if @buffer.size - @size < room { @buffer.grow_to(@size + room, 0) }
}

// A text, ready to be added to many rows.
pub type Cell { bytes: List<u8> }

pub fn Cell.new(text: Str) -> Cell {
  var bytes = List<u8>()
  ids.add_cell(edit bytes, text)
  bytes.push(',')
  Cell { bytes }
}

pub inline fn RowWriter.add_cell(edit self, cell: Cell) {
  @make_room(cell.bytes.size)
  @buffer[@size..@size + cell.bytes.size].copy_from(cell.bytes)
  @size += cell.bytes.size
}

pub inline fn RowWriter.add_id(edit self, workers: Ids, row: Size) {
  @make_room(workers.room_for(row) + 1)
  end = workers.put(row, edit @buffer, @size)
  @buffer[end] = ','
  @size = end + 1
}

// Adds cents or hundredths of an hour, with two decimal places.
pub inline fn RowWriter.add_amount(edit self, hundredths: Total) {
  @make_room(room_for_amount)
  @size = put_amount(edit @buffer, @size, hundredths)
}

pub inline fn RowWriter.end_row(edit self) { @buffer[@size - 1] = '\n' }

pub fn RowWriter.add_header(edit self, names: [Text]) {
  for name in names { @add_cell(Cell(name)) }
  @end_row()
}

pub type Column = cents([Cents]) | totals([Total])

fn Column.get(self, row: Size) -> Total {
  match self {
    :cents(amounts) => amounts[row]
    :totals(amounts) => amounts[row]
  }
}

inline fn Column.largest(self) -> Total {
  match self {
    :cents(amounts) => {
      var largest: u32 = 0
      for amount in amounts { largest = max(largest, amount) }
      largest
    }
    :totals(amounts) => {
      var largest = 0
      for amount in amounts { largest = max(largest, amount) }
      largest
    }
  }
}

inline fn Column.load(self, first: Size, rows: Size, edit tile: Amounts) {
  require rows <= tile_rows

  if rows < tile_rows { tile.fill(0) }
  match self {
    :cents(amounts) => for row, amount in amounts[first..first + rows] { tile[row] = amount }
    :totals(amounts) => for row, amount in amounts[first..first + rows] { tile[row] = u32(amount) }
  }
}

// Adds a row for each id, with its amount from each of the columns.
pub simd fn RowWriter.add_rows(edit self, workers: Ids, columns: [Column]) {
  var largest = List<Total>(), count = 0
  for column in columns {
    amount = column.largest()
    largest.push(amount)
    count += amount_words.words_for(amount) else return @add_rows_slowly(workers, columns)
  }

  // Those at the end that no column uses stay empty.
  var words = List.filled(count.ceil_div(words_in_a_group), [Words {}; words_in_a_group])
  var tile: Amounts = [0; tile_rows]
  @make_room(workers.room_for_all() + workers.count() * (1 + 8 * count) + 8 * words_in_a_group)
  for first in 0..workers.count() by tile_rows {
    rows = min(tile_rows, workers.count() - first)
    var next = 0
    for at, column in columns {
      separator: u8 = if at + 1 < columns.size { ',' } else { '\n' }

      // A column of zeros has the same words in every tile.
      if first == 0 or largest[at] > 0 {
        column.load(first, rows, edit tile)
        if amount_words.words_for(largest[at]) == 2 {
          amount_words.spell_first(tile, edit word_at(edit words, next))
          next += 1
        }

        amount_words.spell_last(tile, separator, edit word_at(edit words, next))
      }

      next += 1
    }

    @size = join_words(workers, first, rows, words, edit @buffer, @size)
  }
}

// Room is checked once for each group of words.
type Group = [Words; words_in_a_group]

inline fn word_at(groups: [Group], at: Size) -> edit Words {
  groups[at / words_in_a_group][at % words_in_a_group]
}

// Writes a tile's rows at `start`, and returns where they end.
simd fn join_words(
  workers: Ids,
  first: Size,
  rows: Size,
  groups: [Group],
  edit out: [u8],
  start: Size,
) -> Size {
  var at = start
  for number in first..first + rows {
    row = number % tile_rows
    at = workers.put(number, edit out, at)
    out[at] = ','
    at += 1
    for group in groups {
      edit room = out[at..at + 8 * words_in_a_group]
      var used = 0
      for word in group {
        room.store_le64(used, word.text[row])
        used += word.sizes[row]
      }

      at += used
    }
  }

  at
}

fn RowWriter.add_rows_slowly(edit self, workers: Ids, columns: [Column]) {
  for row in 0..workers.count() {
    @add_id(workers, row)
    for column in columns { @add_amount(column.get(row)) }
    @end_row()
  }
}

const four_digits: List<u32> = List.filled_by(10_000, n => n.zero_pad(4).bytes.load_le32(0))
const endings: List<u32> = List.filled_by(100, n => ".{n.zero_pad(2)},".bytes.load_le32(0))

// Writes an amount and a comma, and returns where they end. It may overwrite a few bytes after
// that.
inline fn put_amount(edit out: [u8], at: Size, hundredths: Total) -> Size {
  small = u32.of(hundredths) else return put_large_amount(edit out, at, hundredths)
  whole = small / 100
  digits = u64(four_digits[whole / 10_000]) | (u64(four_digits[whole % 10_000]) << 32)

  // The last digit stays even if it's a zero.
  zeros = ((digits & 0x0f0f_0f0f_0f0f_0f0f) | (1 << 56)).trailing_zeros() / 8
  edit cell = out[at..at + 12]
  cell.store_le64(0, digits >> (8 * zeros))
  cell.store_le32(8 - zeros, endings[small % 100])
  at + 12 - zeros
}

fn put_large_amount(edit out: [u8], at: Size, hundredths: Total) -> Size {
  var whole = hundredths / 100
  point = at + u64(whole).ilog10() + 1
  for place in reverse at..point {
    out[place] = '0' + u8(whole % 10)
    whole /= 10
  }

  out.store_le32(point, endings[hundredths % 100])
  point + 4
}
