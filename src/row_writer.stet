// Writes CSV that's mostly amounts. They never need quotes, so their digits go straight into the
// output, eight at a time. Every cell is followed by a comma, and the end of a row replaces the
// last.
import hint
import ./ids { Ids }
import ./money { Total }

// The 19 digits of the largest Int, a point and a comma.
const room_for_amount = 21

// The output is the first `size` bytes of `buffer`. The rest is room to write in.
pub type RowWriter { buffer: List<u8> = [], size: Size = 0 }

pub fn RowWriter.new() -> RowWriter { RowWriter {} }

pub fn RowWriter.bytes(self) -> [u8] { @buffer[..@size] }

// Keeps the memory for the next rows.
pub fn RowWriter.clear(edit self) { @size = 0 }

inline fn RowWriter.make_room(edit self, room: Size) {
  if @buffer.size - @size < room { @buffer.grow_to(@size + room, 0) }
}

// A text, ready to be added to many rows.
pub type Cell { bytes: List<u8> }

pub fn Cell.new(text: Str) -> Cell {
  var bytes = List<u8>()
  ids.add_cell(edit bytes, text)
  bytes.push(',')
  Cell { bytes }
}

pub inline fn RowWriter.add_cell(edit self, cell: Cell) {
  @make_room(cell.bytes.size)
  @buffer[@size..@size + cell.bytes.size].copy_from(cell.bytes)
  @size += cell.bytes.size
}

pub inline fn RowWriter.add_id(edit self, workers: Ids, row: Size) {
  @make_room(workers.room_for(row) + 1)
  end = workers.put(row, edit @buffer, @size)
  @buffer[end] = ','
  @size = end + 1
}

// Adds cents or hundredths of an hour, with two decimal places.
pub inline fn RowWriter.add_amount(edit self, hundredths: Total) {
  @make_room(room_for_amount)
  @size = put_amount(edit @buffer, @size, hundredths)
}

pub inline fn RowWriter.end_row(edit self) { @buffer[@size - 1] = '\n' }

pub fn RowWriter.add_header(edit self, names: [Text]) {
  for name in names { @add_cell(Cell(name)) }
  @end_row()
}

// Adds a row for each id, with its amount from each of the columns.
pub inline fn RowWriter.add_rows<T: Plain>(
  edit self,
  workers: Ids,
  columns: [[T]],
  hundredths: fn(T) -> Total,
) {
  @make_room(workers.room_for_all() + workers.count() * (1 + columns.size * room_for_amount))
  edit out = @buffer[..]
  var at = @size
  for row in 0..workers.count() {
    at = workers.put(row, edit out, at)
    out[at] = ','
    at += 1
    for column in columns { at = put_amount(edit out, at, hundredths(column[row])) }
    out[at - 1] = '\n'
  }

  @size = at
}

const four_digits: List<u32> = List.filled_by(10_000, n => n.zero_pad(4).bytes.load_le32(0))
const endings: List<u32> = List.filled_by(100, n => ".{n.zero_pad(2)},".bytes.load_le32(0))

// Writes an amount and a comma, and returns where they end. It may overwrite a few bytes after
// that.
inline fn put_amount(edit out: [u8], at: Size, hundredths: Total) -> Size {
  small = u32.of(hundredths) else return put_large_amount(edit out, at, hundredths)
  whole = small / 100
  digits = u64(four_digits[whole / 10_000]) | (u64(four_digits[whole % 10_000]) << 32)

  // The last digit stays even if it's a zero.
  zeros = ((digits & 0x0f0f_0f0f_0f0f_0f0f) | (1 << 56)).trailing_zeros() / 8
  edit cell = out[at..at + 12]
  cell.store_le64(0, digits >> (8 * zeros))
  cell.store_le32(8 - zeros, endings[small % 100])
  at + 12 - zeros
}

fn put_large_amount(edit out: [u8], at: Size, hundredths: Total) -> Size {
  hint.no_inline()
  var whole = hundredths / 100
  point = at + u64(whole).ilog10() + 1
  for place in reverse at..point {
    out[place] = '0' + u8(whole % 10)
    whole /= 10
  }

  out.store_le32(point, endings[hundredths % 100])
  point + 4
}
