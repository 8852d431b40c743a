// Writes CSV that's mostly amounts. They never need quotes, so their digits go straight into the
// output, eight at a time. Every cell is followed by a comma, and the end of a row replaces the
// last.
import ./amount_words { Amounts, Words, tile_rows, words_in_a_group }
import ./digits { last_four, last_two, zeros_in }
import ./ids { Ids, as_cell }
import ./money { Cents, Total, amount_text }
import ./words { bytes_of }

// The 19 digits of the largest Int, a point and a comma.
const room_for_amount = 21

// The output is the first `size` bytes of `buffer`. The rest is room to write in.
pub type RowWriter { buffer: List<u8> = [], size: Size = 0 }
  claim @size <= @buffer.size

pub spec fn RowWriter.output(self) -> [u8] { @buffer[..@size] }

pub fn RowWriter.new() -> RowWriter { RowWriter {} }

pub fn RowWriter.bytes(self) -> [u8] {
  claim result == @output()

  @buffer[..@size]
}

// Keeps the memory for the next rows.
pub fn RowWriter.clear(edit self) {
  claim @output() == []

  @size = 0
}

inline fn RowWriter.make_room(edit self, room: Size) {
  claim never panics
  claim @output() == (old self).output() and @size + room <= @buffer.size

  if @buffer.size - @size < room { @buffer.grow_to(@size + room, 0) }
}

// A text, ready to be added to many rows.
pub type Cell { pub readonly bytes: List<u8> }

pub fn Cell.new(text: Str) -> Cell {
  claim never panics
  claim result.bytes == as_cell(text) + [',']

  var bytes = List<u8>()
  ids.add_cell(edit bytes, text)
  bytes.push(',')
  Cell { bytes }
}

pub inline fn RowWriter.add_cell(edit self, cell: Cell) {
  claim never panics
  claim @output() == (old self).output() + cell.bytes

  @make_room(cell.bytes.size)
  @buffer[@size..@size + cell.bytes.size].copy_from(cell.bytes)
  @size += cell.bytes.size
}

pub inline fn RowWriter.add_id(edit self, workers: Ids, row: Size) {
  require row < workers.count()
  claim never panics
  claim @output() == (old self).output() + workers.cell(row) + [',']

  @make_room(workers.room_for(row) + 1)
  end = workers.put(row, edit @buffer, @size)
  @buffer[end] = ','
  @size = end + 1
}

// Adds cents or hundredths of an hour, with two decimal places.
pub inline fn RowWriter.add_amount(edit self, hundredths: Total) {
  claim never panics
  claim @output() == (old self).output() + amount_text(hundredths) + [',']

  @make_room(room_for_amount)
  @size = put_amount(edit @buffer, @size, hundredths)
}

pub inline fn RowWriter.end_row(edit self) {
  spec before = (old self).output()
  proved require before.size > 0
  claim never panics
  claim @output() == before[..before.size - 1] + ['\n']

  @buffer[@size - 1] = '\n'
}

pub fn RowWriter.add_header(edit self, names: [Text]) {
  require names.size > 0
  spec cells = names.flat_map(name => as_cell(name) + [','])
  claim never panics
  claim cells.size > 0 and @output() == (old self).output() + cells[..cells.size - 1] + ['\n']

  for at, name in names {
    invariant @output() == (old self).output() + names[..at].flat_map(done => as_cell(done) + [','])

    @add_cell(Cell(name))
  }

  @end_row()
}

pub type Column = cents([Cents]) | totals([Total])

fn Column.get(self, row: Size) -> Total {
  match self {
    :cents(amounts) => amounts[row]
    :totals(amounts) => amounts[row]
  }
}

inline fn Column.largest(self) -> Total {
  match self {
    :cents(amounts) => {
      var largest: u32 = 0
      for amount in amounts { largest = max(largest, amount) }
      largest
    }
    :totals(amounts) => {
      var largest = 0
      for amount in amounts { largest = max(largest, amount) }
      largest
    }
  }
}

inline fn Column.load(self, first: Size, rows: Size, edit tile: Amounts) {
  require rows <= tile_rows

  if rows < tile_rows { tile.fill(0) }
  match self {
    :cents(amounts) => for row, amount in amounts[first..first + rows] { tile[row] = amount }
    :totals(amounts) => for row, amount in amounts[first..first + rows] { tile[row] = u32(amount) }
  }
}

// Adds a row for each id, with its amount from each of the columns.
pub simd fn RowWriter.add_rows(edit self, workers: Ids, columns: [Column]) {
  var largest = List<Total>(), count = 0
  for column in columns {
    amount = column.largest()
    largest.push(amount)
    count += amount_words.words_for(amount) else return @add_rows_slowly(workers, columns)
  }

  // Those at the end that no column uses stay empty.
  var groups = List.filled(count.ceil_div(words_in_a_group), [Words {}; words_in_a_group])
  var tile: Amounts = [0; tile_rows]
  @make_room(workers.room_for_all() + workers.count() * (1 + 8 * count) + 8 * words_in_a_group)
  for first in 0..workers.count() by tile_rows {
    rows = min(tile_rows, workers.count() - first)
    var next = 0
    for at, column in columns {
      separator: u8 = if at + 1 < columns.size { ',' } else { '\n' }

      // A column of zeros has the same words in every tile.
      if first == 0 or largest[at] > 0 {
        column.load(first, rows, edit tile)
        if amount_words.words_for(largest[at]) == 2 {
          amount_words.spell_first(tile, edit word_at(edit groups, next))
          next += 1
        }

        amount_words.spell_last(tile, separator, edit word_at(edit groups, next))
      }

      next += 1
    }

    @size = join_words(workers, first, rows, groups, edit @buffer, @size)
  }
}

// Room is checked once for each group of words.
type Group = [Words; words_in_a_group]

inline fn word_at(groups: [Group], at: Size) -> edit Words {
  groups[at / words_in_a_group][at % words_in_a_group]
}

// Writes a tile's rows at `start`, and returns where they end.
simd fn join_words(
  workers: Ids,
  first: Size,
  rows: Size,
  groups: [Group],
  edit out: [u8],
  start: Size,
) -> Size {
  var at = start
  for number in first..first + rows {
    row = number % tile_rows
    at = workers.put(number, edit out, at)
    out[at] = ','
    at += 1
    for group in groups {
      edit room = out[at..at + 8 * words_in_a_group]
      var used = 0
      for word in group {
        room.store_le64(used, word.text[row])
        used += word.sizes[row]
      }

      at += used
    }
  }

  at
}

fn RowWriter.add_rows_slowly(edit self, workers: Ids, columns: [Column]) {
  for row in 0..workers.count() {
    @add_id(workers, row)
    for column in columns { @add_amount(column.get(row)) }
    @end_row()
  }
}

// The text of every number of four digits, and of every ending, such as ".05,".
type Spellings { four_digits: [u32; 10_000], endings: [u32; 100] }
  claim every number in 0..10_000 { bytes_of(@four_digits[number])[..4] == last_four(number) }
  claim every cents in 0..100 {
    bytes_of(@endings[cents])[..4] == ['.'] + last_two(cents) + [',']
  }

fn Spellings.new() -> Spellings {
  var four_digits = [u32(0); 10_000], endings = [u32(0); 100]
  for number in 0..10_000 { four_digits[number] = amount_words.four_digits(u16(number)) }
  for cents in 0..100 { endings[cents] = amount_words.ending(u16(cents)) }
  Spellings { four_digits, endings }
}

const spellings = Spellings()

// Writes an amount and a comma, and returns where they end. It may overwrite a few bytes after
// that.
inline fn put_amount(edit out: [u8], at: Size, hundredths: Total) -> Size {
  proved require at + room_for_amount <= out.size
  claim never panics
  claim result <= out.size and out[..result] == (old out)[..at] + amount_text(hundredths) + [',']

  proof digits.ends_in_cents(hundredths)
  small = u32.of(hundredths) else return put_large_amount(edit out, at, hundredths)
  (text, size) = spell_whole(small / 100)
  edit cell = out[at..at + 12]
  words.store(edit cell, 0, text)
  put_ending(edit cell, size, small % 100)
  prove cell[..size + 4] == amount_text(hundredths) + [',']
  at + size + 4
}

inline fn spell_whole(whole: u32) -> (u64, amount_words.WordSize) {
  require whole < 100_000_000
  claim never panics
  claim bytes_of(result.0)[..result.1] == decimal(whole)

  (high, low) = (whole / 10_000, whole % 10_000)
  padded = u64(spellings.four_digits[high]) | (u64(spellings.four_digits[low]) << 32)
  prove bytes_of(spellings.four_digits[high])[..4] == last_four(high)
  prove bytes_of(spellings.four_digits[low])[..4] == last_four(whole)
  prove bytes_of(padded)
    == bytes_of(spellings.four_digits[high])[..4] + bytes_of(spellings.four_digits[low])[..4]
  zeros = zeros_before(padded)
  prove zeros == if high == 0 { 4 + zeros_in(whole) } else { zeros_in(high) }
  proof digits.ends_in_four_digits(whole)
  proof digits.ends_in_four_digits(high)
  proof words.shift_drops_bytes(padded, zeros)
  (padded >> (8 * zeros), u8(8 - zeros))
}

// The last digit stays even if it's a zero.
inline fn zeros_before(padded: u64) -> Int {
  claim 0 <= result <= 7
  claim every at in 0..7 {
    if at <= result { (words.byte_of(padded, at) % 16 == 0) == (at < result) }
  } by bits

  ((padded & 0x0f0f_0f0f_0f0f_0f0f) | (1 << 56)).trailing_zeros() / 8
}

inline fn put_ending(edit out: [u8], at: Size, cents: Size) {
  require cents < 100, at + 4 <= out.size
  claim never panics
  claim out[..at + 4] == (old out)[..at] + ['.'] + last_two(cents) + [',']

  prove bytes_of(spellings.endings[cents])[..4] == ['.'] + last_two(cents) + [',']
  out.store_le32(at, spellings.endings[cents])
  prove out[at..at + 4] == bytes_of(spellings.endings[cents])[..4]
}

fn put_large_amount(edit out: [u8], at: Size, hundredths: Total) -> Size {
  proved require hundredths >= 100, at + room_for_amount <= out.size
  claim never panics
  claim result <= out.size
    and out[..result]
      == (old out)[..at] + decimal(hundredths / 100) + ['.'] + last_two(hundredths % 100) + [',']

  var whole = hundredths / 100
  point = at + u64(whole).ilog10() + 1
  proof digits.counts_digits(whole)
  prove point == at + decimal(whole).size
  for place in reverse at..point {
    invariant out[..at] == (old out)[..at] and whole >= 0
    invariant if place > at {
      decimal(whole) + out[place..point] == decimal(hundredths / 100)
    }

    invariant if place == at { out[place..point] == decimal(hundredths / 100) }

    prove decimal(whole)
      == (if whole < 10 { [] } else { decimal(whole / 10) }) + [digits.digit(whole)]
    out[place] = '0' + u8(whole % 10)
    whole /= 10
  }

  put_ending(edit out, point, hundredths % 100)
  point + 4
}
