// Reads a CSV file in pieces, on all cores.
//
// The quick readers that use this only find out that a file is flawed. Each has a slow `check`
// beside it, which goes through the file in order to say what its first mistake is.
import cores
import csv/split
import ./cells { Cells, Piece }
import ./input { Flawed, Mistake }

// A piece and its cells fit in a core's cache.
pub const usual_piece_size = 256 * 1024

pub type PieceSize = Size where it > 0

// The pieces lie between the `cuts`, and the header is before the first.
pub type Source { text: Text, cuts: List<Size> }

pub fn read_text<T: Owned>(
  take text: Text,
  piece_size: PieceSize,
  read: fn(Source) -> T fails Flawed | Mistake,
  check: fn(Str) fails Mistake,
) -> T {
  start = header_size(text) else text.size
  var cuts: List<Size> = [start]
  for offset in split.split_offsets(text.bytes[start..], piece_size) { cuts.push(start + offset) }
  cuts.push_unique(text.size)
  whole = Source { text, cuts }
  read(whole) catch Flawed {} {
    check(whole.text)
    panic("a flawed file has a mistake")
  }
}

const line_endings = ascii_set("\r\n")

// Where the first row that isn't blank ends, if it does.
fn header_size(bytes: [u8]) -> Size? {
  start = bytes.skip(if bytes.starts_with("\u{feff}") { 3 } else { 0 }, line_endings)
  var is_quoted = false
  for at in start..bytes.size {
    if bytes[at] == '"' { is_quoted = not is_quoted }
    if bytes[at] == '\n' and not is_quoted { return at + 1 }
  }

  none
}

// Passes the header to `find_columns`, as a file that has no rows.
pub fn Source.layout<T: Owned>(self, find_columns: fn(Str) -> T fails Mistake) -> T {
  header = @text.bytes[..@cuts[0]].utf8() else fail Flawed {}
  find_columns(header) catch _ { fail Flawed {} }
}

fn Source.piece(self, number: Size) -> Piece {
  Piece.of(@text.bytes[@cuts[number]..@cuts[number + 1]])
}

// Calls `convert` on each piece's cells, on any core, and `add` on its results, in the file's
// order.
pub inline fn Source.fold<S: Owned, R: Copy + Owned>(
  self,
  width: Size,
  take initial: S,
  convert: concurrent fn(take Cells) -> R fails Flawed,
  add: concurrent fn(edit S, take R) fails Flawed,
) -> S {
  numbers = List.filled_by(@cuts.size - 1, number => Size(number))
  cores.fold(numbers, :in_order, initial, number => convert(Cells.of(@piece(number), width)), add)
}
