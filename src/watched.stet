// Notices an input file that changes while the payday's files are read, as one does that's still
// being written.
//
// A file is compared with the first look at it at two moments, and both are needed:
// - As soon as it has been read, by `read_text` or else `read_open`. A copy that's under way may
//   put the size and the time back before any later look.
// - When all of the files have been read, by `check_unchanged`. An export may pause for as long as
//   its own file takes to read, and then go on.
import io

// `first` is what the first look found, and is none if the file was missing.
pub type Watched { pub readonly path: Path, pub readonly first: io.Stat? }

pub fn Watched.new(path: Path) -> Watched { Watched { path, first: io.stat(path) } }

// A pipe or a terminal is read to its end, and its size and time mean nothing.
fn Watched.is_stream(self) -> Bool { @first is some(stat) and stat.kind is not :file }

pub fn Watched.check_unchanged(self) {
  if not @is_stream() and io.stat(@path) != @first { fail io.error(@path, :changed) }
}

// For a file that's held whole. What was read has to be as long as the file was.
pub fn Watched.read_text(self) -> Text {
  text = io.read_text(@path)
  if not @is_stream() and @first?.size != text.size { fail io.error(@path, :changed) }
  text
}

// For a file that's read in pieces. This is none if it can't be opened or `read` fails, and only
// fails itself if the file has changed or can no longer be examined.
pub inline fn Watched.read_open<T: Owned, E>(self, read: fn(take io.File) -> T fails E) -> T? {
  found = some(read(io.open(@path))) catch _ { none }
  @check_unchanged()
  found
}
