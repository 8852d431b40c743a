// A batch of workers' ids, each as it's written in a CSV cell, with quotes if it needs them.
//
// Each id has a 64-bit key. An id of up to eight bytes is its own key, padded with 0xff, which
// never occurs in UTF-8. A longer id's key is a hash that begins with 0xff, and its text is kept
// aside.
import xxh

const padding: u64 = 0xffff_ffff_ffff_ffff
const long_mark: u64 = 0xff

// `long_ends` says where each row's text ends in `long_text`. It stops at the last long id.
pub type Ids {
  pub readonly keys: List<u64> = [],
  long_text: List<u8> = [],
  long_ends: List<Size> = [],
}

pub fn Ids.new(capacity: Size = 0) -> Ids {
  var made = Ids {}
  made.keys.reserve_exact(capacity)
  made
}

pub fn Ids.count(self) -> Size { @keys.size }

inline fn is_long(key: u64) -> Bool { key & long_mark == long_mark }

// Adds the id that's the first `size` bytes of `text`. It's quickest if `text` has at least eight.
pub inline fn Ids.push(edit self, text: [u8], size: Size) {
  require 0 < size <= text.size

  if size > 8 { return @push_long(text[..size]) }
  @keys.push(text.load_le64_padded() | ((padding <<% 8) <<% (8 * (size - 1))))
}

fn Ids.push_long(edit self, text: [u8]) {
  @long_ends.grow_to(@keys.size, @long_text.size)
  @long_text.extend(text)
  @long_ends.push(@long_text.size)
  @keys.push(xxh.xxh64(text) | long_mark)
}

pub inline fn Ids.push_from(edit self, other: Ids, row: Size) {
  key = other.keys[row]
  if is_long(key) { @push_long(other.long_id(row)) } else { @keys.push(key) }
}

pub fn Ids.shrink_to_fit(edit self) {
  @long_text.shrink_to_fit()
  @long_ends.shrink_to_fit()
}

fn Ids.long_id(self, row: Size) -> [u8] {
  start = if row == 0 { 0 } else { @long_ends[row - 1] }
  @long_text[start..@long_ends[row]]
}

pub inline fn Ids.is_same(self, row: Size, other: Ids, other_row: Size) -> Bool {
  key = @keys[row]
  key == other.keys[other_row] and (not is_long(key) or @long_id(row) == other.long_id(other_row))
}

// The most that `put` touches, for this row or for all of them together.
pub fn Ids.room_for(self, row: Size) -> Size {
  if is_long(@keys[row]) { @long_id(row).size } else { 8 }
}

pub fn Ids.room_for_all(self) -> Size { 8 * @keys.size + @long_text.size }

// Writes an id at `at`, and returns where it ends. It may overwrite a few bytes after that.
pub inline fn Ids.put(self, row: Size, edit out: [u8], at: Size) -> Size {
  key = @keys[row]
  if is_long(key) {
    text = @long_id(row)
    out[at..at + text.size].copy_from(text)
    return at + text.size
  }

  out.store_le64(at, key)
  at + 8 - (~key).leading_zeros() / 8
}

const needs_quotes = ascii_set(",\"\r\n")

// Appends a text as a CSV cell.
pub fn add_cell(edit out: List<u8>, text: Str) {
  if text.find_in(needs_quotes) is none {
    out.extend(text)
  } else {
    out.extend("\"{text.replace("\"", "\"\"")}\"")
  }
}

// The id as a person would write it, without a cell's quotes.
pub fn Ids.text(self, row: Size) -> Text {
  var cell = List.filled(@room_for(row), u8(0))
  cell.truncate(@put(row, edit cell, 0))
  if cell[0] != '"' { return cell.into_text_lossy() }
  cell[1..cell.size - 1].utf8_lossy().replace("\"\"", "\"")
}

pub fn Ids.of(texts: [Text]) -> Ids {
  var made = Ids()
  for text in texts {
    var cell = List<u8>()
    add_cell(edit cell, text)
    made.push(cell, cell.size)
  }

  made
}
