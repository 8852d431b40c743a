// Reads a CSV file in pieces, on all cores.
//
// The quick readers that use this only find out that a file is flawed. Each has a slow `check`
// beside it, which goes through the file in order to say what its first mistake is. It has to
// refuse every file that the quick one does, or `read_text` panics.
import cores
import io
import csv/split
import ./cells { Cells, Piece, margin }
import ./input { Flawed, Mistake }
import ./watched { Watched }

// A piece and its cells fit in a core's cache.
pub const usual_piece_size = 256 * 1024

pub type PieceSize = Size where it > 0

// How far past a piece's end to read at first, to find where its last row ends.
const usual_longest_row = 4096

// A text's pieces lie between its `cuts`, and its header is before the first. A file's piece has
// the rows that start in one stretch of `piece_size` bytes after the header.
type Contents = text(Text, cuts: List<Size>) | file(io.File, size: Size, piece_size: PieceSize)

pub type Source { header: List<u8>, contents: Contents }

// Reads a large file without ever holding all of it. This is none for a small file or a pipe, and
// after any trouble at all, so that the caller reads the text whole and reports what's wrong. That
// includes a piece that ends at a line break inside quotes, whose last quote then isn't closed.
// It only fails if the file has changed, or can no longer be examined.
pub inline fn read_large_file<T: Owned>(
  large: Watched,
  piece_size: PieceSize,
  read: fn(Source) -> T fails Flawed | Mistake,
) -> T? {
  before = try large.first
  if before.kind is not :file or before.size <= piece_size { return none }
  large.read_open((take file) => {
    var header = file.read_exact(0, min(before.size, 16 * usual_longest_row)) else fail Flawed {}
    header.truncate(header_size(header) else fail Flawed {})
    read(Source { header, contents: :file(take file, before.size, piece_size) })
  })
}

pub inline fn read_text<T: Owned>(
  take text: Text,
  piece_size: PieceSize,
  read: fn(Source) -> T fails Flawed | Mistake,
  check: fn(Str) fails Mistake,
) -> T {
  start = header_size(text) else text.size
  var cuts: List<Size> = [start]
  for offset in split.split_offsets(text.bytes[start..], piece_size) { cuts.push(start + offset) }
  cuts.push_unique(text.size)
  whole = Source { header: copy text.bytes[..start], contents: :text(text, cuts) }
  read(whole) catch Flawed {} {
    if whole.contents is :text(flawed, _) { check(flawed) }
    panic("a flawed file has a mistake")
  }
}

const line_endings = ascii_set("\r\n")

// Where the first row that isn't blank ends, if it does.
fn header_size(bytes: [u8]) -> Size? {
  start = bytes.skip(if bytes.starts_with("\u{feff}") { 3 } else { 0 }, line_endings)
  var is_quoted = false
  for at in start..bytes.size {
    if bytes[at] == '"' { is_quoted = not is_quoted }
    if bytes[at] == '\n' and not is_quoted { return at + 1 }
  }

  none
}

// Passes the header to `find_columns`, as a file that has no rows.
pub fn Source.layout<T: Owned>(self, find_columns: fn(Str) -> T fails Mistake) -> T {
  header = @header.utf8() else fail Flawed {}
  find_columns(header) catch _ { fail Flawed {} }
}

fn Source.piece_count(self) -> Size {
  match @contents {
    :text(_, cuts) => cuts.size - 1
    :file(_, size, piece_size) => max(size - @header.size, 0).ceil_div(piece_size)
  }
}

fn Source.piece(self, number: Size) -> Piece {
  match @contents {
    :text(text, cuts) => Piece.of(text.bytes[cuts[number]..cuts[number + 1]])
    :file(file, size, piece_size) => {
      // A row starts after a line feed, so look for those from one byte sooner.
      rows_after_line_feeds(file, size, @header.size + number * piece_size - 1, piece_size)
    }
  }
}

// The rows that follow each line feed in the `length` bytes at `from`.
fn rows_after_line_feeds(file: io.File, size: Size, from: Size, length: Size) -> Piece {
  var bytes = List.filled(margin, u8('\n'))
  _ = read_on(file, size, from, length + usual_longest_row, edit bytes)
  stretch_end = min(margin + length, bytes.size)
  start = margin + 1 + (bytes[margin..stretch_end].find('\n') else return Piece.of([]))
  while not bytes[stretch_end..].has('\n') and read_on(file, size, from, bytes.size, edit bytes) {}
  if bytes[stretch_end..].find('\n') is some(last) { bytes.truncate(stretch_end + last + 1) }
  bytes[..start].fill('\n')
  Piece { bytes, start }
}

// Adds up to `most` bytes to those that were read at `from`. Returns false at the end of the file.
fn read_on(file: io.File, size: Size, from: Size, most: Size, edit bytes: List<u8>) -> Bool {
  had = bytes.size
  at = from + had - margin
  wanted = min(most, size - at)
  bytes.grow_by(wanted, 0)
  got = file.read_at(at, edit bytes[had..]) catch _ { fail Flawed {} }
  if got < wanted { fail Flawed {} }
  wanted > 0
}

// The cells of a few pieces from all over the file, in case it's sorted.
pub fn Source.sample(self, width: Size) -> List<Cells> {
  count = @piece_count()
  size = min(count, 3)
  List.filled_by(size, at => Cells.of(@piece(at * (count - 1) / max(size - 1, 1)), width))
}

// Calls `convert` on each piece's cells, on any core, and `add` on its results, in the file's
// order.
pub inline fn Source.fold<S: Owned, R: Copy + Owned>(
  self,
  width: Size,
  take initial: S,
  convert: concurrent fn(take Cells) -> R fails Flawed,
  add: concurrent fn(edit S, take R) fails Flawed,
) -> S {
  numbers = List.filled_by(@piece_count(), number => Size(number))
  cores.fold(numbers, :in_order, initial, number => convert(Cells.of(@piece(number), width)), add)
}
