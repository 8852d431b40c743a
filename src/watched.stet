// Notices an input file that changes while the payday's files are read, as one does that's still
// being written.
import io

// `first` is what the first look found, and is none if the file was missing.
pub type Watched { pub readonly path: Path, pub readonly first: io.Stat? }

pub fn Watched.new(path: Path) -> Watched { Watched { path, first: io.stat(path) } }

// A pipe or a terminal is read to its end, and its size and time mean nothing.
fn Watched.is_stream(self) -> Bool { @first is some(stat) and stat.kind is not :file }

pub fn Watched.check_unchanged(self) {
  if not @is_stream() and io.stat(@path) != @first { fail io.error(@path, :changed) }
}

pub fn Watched.read_text(self) -> Text {
  text = io.read_text(@path)

  // A copy that's under way may put the size and the time back before the next look.
  if not @is_stream() and @first?.size != text.size { fail io.error(@path, :changed) }
  text
}
