// Writes CSV that's mostly amounts. They never need quotes, so their digits go straight into the
// output, eight at a time. Every cell is followed by a comma, and the end of a row replaces the
// last.
part proofs/row_writer

import ./amount_words { Amounts, Words, overflow, tile_rows, words_in_a_group }
import ./digits { last_four, last_two, zeros_in }
import ./ids { Ids, as_cell }
import ./money { Cents, Total, amount_text }
import ./words { bytes_of }

// The 19 digits of the largest Int, a point and a comma.
const room_for_amount = 21

// The output is the first `size` bytes of `buffer`. The rest is room to write in.
pub type RowWriter { buffer: List<u8> = [], size: Size = 0 }
  claim @size <= @buffer.size

pub spec fn RowWriter.output(self) -> [u8] { @buffer[..@size] }

pub fn RowWriter.new() -> RowWriter { RowWriter {} }

pub fn RowWriter.bytes(self) -> [u8] {
  claim result == @output()

  @buffer[..@size]
}

// Keeps the memory for the next rows.
pub fn RowWriter.clear(edit self) {
  claim @output() == []

  @size = 0
}

inline fn RowWriter.make_room(edit self, room: Size) {
  claim never panics
  claim @output() == (old self).output() and @size + room <= @buffer.size

  if @buffer.size - @size < room { @buffer.grow_to(@size + room, 0) }
}

// A text, ready to be added to many rows.
pub type Cell { pub readonly bytes: List<u8> }

pub fn Cell.new(text: Str) -> Cell {
  claim never panics
  claim result.bytes == as_cell(text) + [',']

  var bytes = List<u8>()
  ids.add_cell(edit bytes, text)
  bytes.push(',')
  Cell { bytes }
}

pub inline fn RowWriter.add_cell(edit self, cell: Cell) {
  claim never panics
  claim @output() == (old self).output() + cell.bytes

  @make_room(cell.bytes.size)
  @buffer[@size..@size + cell.bytes.size].copy_from(cell.bytes)
  @size += cell.bytes.size
}

pub inline fn RowWriter.add_id(edit self, workers: Ids, row: Size) {
  require row < workers.count()
  claim never panics
  claim @output() == (old self).output() + workers.cell(row) + [',']

  @make_room(workers.room_for(row) + 1)
  end = workers.put(row, edit @buffer, @size)
  @buffer[end] = ','
  @size = end + 1
}

// Adds cents or hundredths of an hour, with two decimal places.
pub inline fn RowWriter.add_amount(edit self, hundredths: Total) {
  claim never panics
  claim @output() == (old self).output() + amount_text(hundredths) + [',']

  @make_room(room_for_amount)
  @size = put_amount(edit @buffer, @size, hundredths)
}

pub inline fn RowWriter.end_row(edit self) {
  spec before = (old self).output()
  proved require before.size > 0
  claim never panics
  claim @output() == before[..before.size - 1] + ['\n']

  @buffer[@size - 1] = '\n'
}

pub fn RowWriter.add_header(edit self, names: [Text]) {
  require names.size > 0
  spec cells = names.flat_map(name => as_cell(name) + [','])
  claim never panics
  claim cells.size > 0 and @output() == (old self).output() + cells[..cells.size - 1] + ['\n']

  for at, name in names {
    invariant @output() == (old self).output() + names[..at].flat_map(done => as_cell(done) + [','])

    @add_cell(Cell(name))
  }

  @end_row()
}

pub type Column = cents([Cents]) | totals([Total])

pub spec fn Column.amounts(self) -> [Int] {
  match self {
    :cents(amounts) => amounts
    :totals(amounts) => amounts
  }
}

// A line of a file: its first cells, and then some amounts.
pub spec fn line(start: [u8], amounts: [Int]) -> [u8] {
  opaque
  start + amounts.flat_map(amount => [','] + amount_text(amount)) + ['\n']
}

pub spec fn amounts_in(columns: [Column], row: Int) -> [Int] {
  columns.map(column => column.amounts().get(row) else 0)
}

spec fn have_rows(columns: [Column], rows: Int) -> Bool {
  columns.size > 0 and every column in columns { column.amounts().size == rows }
}

// The lines of the first `count` workers.
pub spec fn lines(workers: Ids, columns: [Column], count: Int) -> [u8] {
  require count <= workers.keys.size

  if count <= 0 { return [] }
  lines(workers, columns, count - 1) + line(workers.cell(count - 1), amounts_in(columns, count - 1))
}

pub fn Column.size(self) -> Size {
  match self {
    :cents(amounts) => amounts.size
    :totals(amounts) => amounts.size
  }
}

fn Column.get(self, row: Size) -> Total {
  match self {
    :cents(amounts) => amounts[row]
    :totals(amounts) => amounts[row]
  }
}

inline fn Column.largest(self) -> Total {
  claim never panics
  claim every amount in @amounts() { 0 <= amount <= result }

  match self {
    :cents(amounts) => {
      var largest: u32 = 0
      for amount in amounts { largest = max(largest, amount) }
      largest
    }
    :totals(amounts) => {
      var largest = 0
      for amount in amounts { largest = max(largest, amount) }
      largest
    }
  }
}

inline fn Column.load(self, first: Size, rows: Size, edit tile: Amounts) {
  require rows <= tile_rows
  proved require first + rows <= @amounts().size
  proved require every amount in @amounts() { amount <= u32.max_value() }
  claim never panics
  claim every row in 0..rows { tile[row] == @amounts()[first + row] }

  if rows < tile_rows { tile.fill(0) }
  match self {
    :cents(amounts) => for row, amount in amounts[first..first + rows] { tile[row] = amount }
    :totals(amounts) => for row, amount in amounts[first..first + rows] { tile[row] = u32(amount) }
  }
}

// Adds a row for each id, with its amount from each of the columns.
pub simd fn RowWriter.add_rows(edit self, workers: Ids, columns: [Column]) {
  require columns.size > 0, every column in columns { column.size() == workers.count() }
  claim never panics except [room_for_rows]
  claim @output() == (old self).output() + lines(workers, columns, workers.keys.size)

  var largest = List<Total>(), count = 0
  for at, column in columns {
    invariant are_limits(largest, columns[..at]) and count == words_before(largest, at) <= 2 * at

    amount = column.largest()
    needed = amount_words.words_for(amount) else return @add_rows_slowly(workers, columns)
    largest.push(amount)
    count += needed
  }

  // Those at the end that no column uses stay empty.
  var groups = List.filled(count.ceil_div(words_in_a_group), [Words {}; words_in_a_group])
  var tile: Amounts = [0; tile_rows]
  @make_room(room_for_rows(workers, count))
  proof lines_fit(workers, columns, largest, workers.keys.size)
  for number in 0..workers.count().ceil_div(tile_rows) {
    spec done = min(number * tile_rows, workers.keys.size)

    invariant @size <= @buffer.size
      and @buffer[..@size] == (old self).output() + lines(workers, columns, done)
    invariant (old self).output().size
        + lines(workers, columns, workers.keys.size).size
        + group_size
      <= @buffer.size
    invariant if number > 0 and number * tile_rows < workers.keys.size {
      every at in 0..columns.size {
        spells(groups, columns, largest, at, (number - 1) * tile_rows, tile_rows)
      }
    }

    first = number * tile_rows
    rows = min(tile_rows, workers.count() - first)
    spell_tile(columns, largest, first, rows, edit tile, edit groups)
    proof tile_is_lines(workers, groups, columns, largest, first, rows)
    proof lines_grow(workers, columns, first + rows, workers.keys.size)
    @size = join_words(workers, first, rows, groups, edit @buffer, @size)
  }
}

// This panics only if the rows would take more than 2^56 bytes.
pub inline fn room_for_rows(workers: Ids, words_in_a_row: Size) -> Size {
  workers.room_for_all() + workers.count() * (1 + 8 * words_in_a_row) + group_size
}

// Room is checked once for each group of words.
type Group = [Words; words_in_a_group]

const group_size = 8 * words_in_a_group

inline fn word_at(groups: [Group], at: Size) -> edit Words {
  groups[at / words_in_a_group][at % words_in_a_group]
}

inline fn spell_tile(
  columns: [Column],
  largest: [Total],
  first: Size,
  rows: Size,
  edit tile: Amounts,
  edit groups: [Group],
) {
  spec count = words_before(largest, largest.size)
  require rows <= tile_rows
  proved require are_limits(largest, columns) and has_room(groups, count)
  proved require every column in columns { first + rows <= column.amounts().size }
  proved require first == 0
    or (first >= tile_rows and every at in 0..columns.size {
      spells(groups, columns, largest, at, first - tile_rows, tile_rows)
    })

  claim never panics
  claim has_room(groups, count)
  claim every at in 0..columns.size { spells(groups, columns, largest, at, first, rows) }

  var next: Size = 0
  for at, column in columns {
    invariant next == words_before(largest, at)
    invariant every done in 0..at { spells(groups, columns, largest, done, first, rows) }
    invariant every later in next..groups.size * words_in_a_group {
      word(groups, later) == word(old groups, later)
    }

    proof words_rise(largest)
    separator: u8 = if at + 1 < columns.size { ',' } else { '\n' }
    is_wide = amount_words.words_for(largest[at]) == 2

    // A column of zeros has the same words in every tile.
    if first == 0 or largest[at] > 0 {
      column.load(first, rows, edit tile)
      spell_column(tile, is_wide, separator, edit groups, next)
      proof column_is_spelled(groups, columns, largest, at, first, rows, tile)
    }

    next += 1 + Int(is_wide)
  }
}

inline fn spell_column(
  tile: Amounts,
  is_wide: Bool,
  separator: u8,
  edit groups: [Group],
  at: Size,
) {
  spec last = at + Int(is_wide)
  proved require last < groups.size * words_in_a_group
  claim never panics
  claim holds_tile(groups, at, tile, is_wide, separator)
  claim every other in 0..groups.size * words_in_a_group {
    at <= other <= last or word(groups, other) == word(old groups, other)
  }

  if is_wide {
    amount_words.spell_first(tile, edit word_at(edit groups, at))
  }

  amount_words.spell_last(tile, separator, edit word_at(edit groups, at + Int(is_wide)))
}

// Writes a tile's rows at `start`, and returns where they end.
simd fn join_words(
  workers: Ids,
  first: Size,
  rows: Size,
  groups: [Group],
  edit out: [u8],
  start: Size,
) -> Size {
  proved require first + rows <= workers.keys.size and first % tile_rows == 0 and rows <= tile_rows
  spec text = tile_text(workers, first, rows, groups)
  proved require start + text.size + group_size <= out.size
  claim never panics
  claim result == start + text.size and out[..result] == (old out)[..start] + text

  var at = start
  for number in first..first + rows {
    spec so_far = tile_text(workers, first, number - first, groups)

    invariant at == start + so_far.size <= out.size and out[..at] == (old out)[..start] + so_far

    proof tile_text_grows(workers, first, number + 1 - first, rows, groups)
    at = put_row(workers, number, groups, number % tile_rows, edit out, at)
  }

  at
}

inline fn put_row(
  workers: Ids,
  number: Size,
  groups: [Group],
  row: Size,
  edit out: [u8],
  start: Size,
) -> Size {
  require row < tile_rows
  proved require number < workers.keys.size
  spec text = workers.cell(number) + [','] + joined(groups, groups.size * words_in_a_group, row)
  proved require start + text.size + group_size <= out.size
  claim never panics
  claim result == start + text.size and out[..result] == (old out)[..start] + text

  var at = workers.put(number, edit out, start)
  out[at] = ','
  at += 1
  for done, group in groups {
    spec so_far = workers.cell(number) + [','] + joined(groups, done * words_in_a_group, row)

    invariant at == start + so_far.size <= out.size and out[..at] == (old out)[..start] + so_far

    proof joined_grows(groups, done * words_in_a_group, groups.size * words_in_a_group, row)
    proof joins_a_group(groups, done, row)
    at = put_group(group, row, edit out, at)
  }

  at
}

inline fn put_group(group: Group, row: Size, edit out: [u8], at: Size) -> Size {
  require row < tile_rows, at + group_size <= out.size
  spec text = group_text(group, words_in_a_group, row)
  claim never panics
  claim result == at + text.size <= out.size and out[..result] == (old out)[..at] + text

  edit room = out[at..at + group_size]
  var used = 0
  for next in group {
    words.store(edit room, used, next.text[row])
    used += next.sizes[row]
  }

  at + used
}

fn RowWriter.add_rows_slowly(edit self, workers: Ids, columns: [Column]) {
  proved require have_rows(columns, workers.keys.size)
  claim never panics
  claim @output() == (old self).output() + lines(workers, columns, workers.keys.size)

  for row in 0..workers.count() { @add_row(workers, row, columns) }
}

inline fn RowWriter.add_row(edit self, workers: Ids, row: Size, columns: [Column]) {
  proved require have_rows(columns, workers.keys.size) and row < workers.keys.size
  claim never panics
  claim @output() == (old self).output() + line(workers.cell(row), amounts_in(columns, row))

  @add_id(workers, row)
  for at, column in columns {
    invariant @output()
      == (old self).output() + workers.cell(row) + after_commas(columns, at, row) + [',']

    @add_amount(column.get(row))
  }

  proof line_is(workers.cell(row), columns, row)
  @end_row()
}

// The text of every number of four digits, and of every ending, such as ".05,".
type Spellings { four_digits: [u32; 10_000], endings: [u32; 100] }
  claim every number in 0..10_000 { bytes_of(@four_digits[number])[..4] == last_four(number) }
  claim every cents in 0..100 {
    bytes_of(@endings[cents])[..4] == ['.'] + last_two(cents) + [',']
  }

fn Spellings.new() -> Spellings {
  var four_digits = [u32(0); 10_000], endings = [u32(0); 100]
  for number in 0..10_000 { four_digits[number] = amount_words.four_digits(u16(number)) }
  for cents in 0..100 { endings[cents] = amount_words.ending(u16(cents)) }
  Spellings { four_digits, endings }
}

const spellings = Spellings()

// Writes an amount and a comma, and returns where they end. It may overwrite a few bytes after
// that.
inline fn put_amount(edit out: [u8], at: Size, hundredths: Total) -> Size {
  proved require at + room_for_amount <= out.size
  claim never panics
  claim result <= out.size and out[..result] == (old out)[..at] + amount_text(hundredths) + [',']

  proof digits.ends_in_cents(hundredths)
  small = u32.of(hundredths) else return put_large_amount(edit out, at, hundredths)
  (text, size) = spell_whole(small / 100)
  edit cell = out[at..at + 12]
  words.store(edit cell, 0, text)
  put_ending(edit cell, size, small % 100)
  at + size + 4
}

inline fn spell_whole(whole: u32) -> (u64, amount_words.WordSize) {
  require whole < 100_000_000
  claim never panics
  claim bytes_of(result.0)[..result.1] == decimal(whole)

  (high, low) = (whole / 10_000, whole % 10_000)
  padded = u64(spellings.four_digits[high]) | (u64(spellings.four_digits[low]) << 32)
  prove bytes_of(spellings.four_digits[high])[..4] == last_four(high)
  prove bytes_of(spellings.four_digits[low])[..4] == last_four(whole)
  prove bytes_of(padded)
    == bytes_of(spellings.four_digits[high])[..4] + bytes_of(spellings.four_digits[low])[..4]
  zeros = zeros_before(padded)
  prove zeros == if high == 0 { 4 + zeros_in(whole) } else { zeros_in(high) }
  proof digits.ends_in_four_digits(whole)
  proof digits.ends_in_four_digits(high)
  proof words.shift_drops_bytes(padded, zeros)
  (padded >> (8 * zeros), u8(8 - zeros))
}

// The last digit stays even if it's a zero.
inline fn zeros_before(padded: u64) -> Int {
  claim 0 <= result <= 7
  claim every at in 0..7 {
    if at <= result { (words.byte_of(padded, at) % 16 == 0) == (at < result) }
  } by bits

  ((padded & 0x0f0f_0f0f_0f0f_0f0f) | (1 << 56)).trailing_zeros() / 8
}

inline fn put_ending(edit out: [u8], at: Size, cents: Size) {
  require cents < 100, at + 4 <= out.size
  claim never panics
  claim out[..at + 4] == (old out)[..at] + ['.'] + last_two(cents) + [',']

  out.store_le32(at, spellings.endings[cents])
}

fn put_large_amount(edit out: [u8], at: Size, hundredths: Total) -> Size {
  proved require hundredths >= 100, at + room_for_amount <= out.size
  claim never panics
  claim result <= out.size
    and out[..result]
      == (old out)[..at] + decimal(hundredths / 100) + ['.'] + last_two(hundredths % 100) + [',']

  var whole = hundredths / 100
  point = at + u64(whole).ilog10() + 1
  proof digits.counts_digits(whole)
  for place in reverse at..point {
    invariant if place > at {
      decimal(whole) + out[place..point] == decimal(hundredths / 100)
    }

    invariant if place == at { out[place..point] == decimal(hundredths / 100) }

    out[place] = '0' + u8(whole % 10)
    whole /= 10
  }

  put_ending(edit out, point, hundredths % 100)
  point + 4
}
