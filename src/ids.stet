// A batch of workers' ids, each as it's written in a CSV cell, with quotes if it needs them.
//
// Each id has a 64-bit key. An id of up to eight bytes is its own key, padded with 0xff, which
// never occurs in UTF-8. A longer id's key is a hash that begins with 0xff, and its text is kept
// aside.
import xxh
import ./words { byte_of, bytes_of }

const padding: u64 = 0xffff_ffff_ffff_ffff
const long_mark: u64 = 0xff

// `long_ends` says where each row's text ends in `long_text`. It stops at the last long id.
pub type Ids {
  pub readonly keys: List<u64> = [],
  long_text: List<u8> = [],
  long_ends: List<Size> = [],
}
  claim @long_ends.size <= @keys.size
  claim @long_text.size == text_before(@long_ends, @keys.size)
  claim every later in 0..@long_ends.size {
    every earlier in 0..=later { @long_ends[earlier] <= @long_ends[later] }
  }
  claim every row, key in @keys {
    if is_long(key) { is_hash_of(key, long_cell(@long_text, @long_ends, row)) }
  }

spec fn text_before(ends: [Size], row: Int) -> Int {
  if row <= 0 or ends.size == 0 { 0 } else { ends[min(row, ends.size) - 1] }
}

spec fn long_cell(text: [u8], ends: [Size], row: Int) -> [u8] {
  (start, end) = (text_before(ends, row), text_before(ends, row + 1))
  if start <= end <= text.size { text[start..end] } else { [] }
}

spec fn is_hash_of(key: u64, cell: [u8]) -> Bool {
  cell.size > 8 and key == xxh.xxh64_spec(cell, 0) | long_mark
}

spec fn short_size(key: u64) -> Int {
  claim 0 <= result <= 8
  claim every at in 0..8 {
    if at >= result { byte_of(key, at) == 0xff }
  } by bits

  claim every at in 0..8 {
    if at == result - 1 { byte_of(key, at) != 0xff }
  } by bits

  8 - (~key).leading_zeros() / 8
}

// A worker's id, as it's written in a file.
pub spec fn Ids.cell(self, row: Int) -> [u8] {
  opaque

  require 0 <= row < @keys.size

  key = @keys[row]
  if is_long(key) {
    long_cell(@long_text, @long_ends, row)
  } else {
    bytes_of(key)[..short_size(key)]
  }
}

// All of them.
pub spec fn Ids.cells(self) -> [[u8]] {
  claim result.size == @keys.size
  claim every row in 0..@keys.size { result[row] == @cell(row) }

  range_list(0, @keys.size).map(row => @cell(row))
}

// So an id that isn't found by its key isn't there.
pub proof fn same_id_has_same_key(first: Ids, row: Int, second: Ids, other_row: Int) {
  require 0 <= row < first.keys.size, 0 <= other_row < second.keys.size
  require first.cell(row) == second.cell(other_row)
  claim first.keys[row] == second.keys[other_row]

  unfold first.cell(row)
  unfold second.cell(other_row)
}

pub fn Ids.new(capacity: Size = 0) -> Ids {
  claim result.keys.size == 0

  var made = Ids {}
  made.keys.reserve_exact(capacity)
  made
}

pub fn Ids.count(self) -> Size { @keys.size }

inline fn is_long(key: u64) -> Bool { key & long_mark == long_mark }

// The earlier ids are as they were, and this one comes after them.
pub spec fn has_pushed(after: Ids, before: Ids, cell: [u8]) -> Bool {
  after.keys.size == before.keys.size + 1
    and after.cell(before.keys.size) == cell
    and every row in 0..before.keys.size { after.cell(row) == before.cell(row) }
}

// Adds the id that's the first `size` bytes of `text`. It's quickest if `text` has at least eight.
pub inline fn Ids.push(edit self, text: [u8], size: Size) {
  require 0 < size <= text.size
  proved require text[0] != 0xff, text[size - 1] != 0xff
  claim has_pushed(self, old self, text[..size])

  if size > 8 { @push_long(text[..size]) } else { @push_short(short_key(text, size)) }
}

inline fn short_key(text: [u8], size: Size) -> u64 {
  require 0 < size <= min(text.size, 8)
  proved require text[0] != 0xff, text[size - 1] != 0xff
  claim not is_long(result) and bytes_of(result)[..short_size(result)] == text[..size]

  word = text.load_le64_padded()
  key = word | ((padding <<% 8) <<% (8 * (size - 1)))
  prove every at in 0..8 {
    byte_of(key, at) == if at < size { byte_of(word, at) } else { 0xff }
  } by bits

  prove every at in 0..size { bytes_of(key)[at] == text[at] }
  key
}

inline fn Ids.push_short(edit self, key: u64) {
  proved require not is_long(key)
  claim has_pushed(self, old self, bytes_of(key)[..short_size(key)])

  @keys.push(key)
}

fn Ids.push_long(edit self, text: [u8]) {
  proved require text.size > 8
  claim has_pushed(self, old self, text)

  @long_ends.grow_to(@keys.size, @long_text.size)
  @long_text.extend(text)
  @long_ends.push(@long_text.size)
  @keys.push(xxh.xxh64(text) | long_mark)
  spec rows = (old @keys).size

  prove every row in 0..rows {
    long_cell(@long_text, @long_ends, row) == long_cell(old @long_text, old @long_ends, row)
  }

  prove long_cell(@long_text, @long_ends, rows) == text
  prove is_long(@keys[rows])
}

pub inline fn Ids.push_from(edit self, other: Ids, row: Size) {
  require row < other.keys.size
  claim never panics
  claim has_pushed(self, old self, other.cell(row))

  key = other.keys[row]
  if is_long(key) { @push_long(other.long_id(row)) } else { @push_short(key) }
}

pub fn Ids.shrink_to_fit(edit self) {
  claim identical(self, old self)

  @long_text.shrink_to_fit()
  @long_ends.shrink_to_fit()
}

fn Ids.long_id(self, row: Size) -> [u8] {
  proved require row < @keys.size and is_long(@keys[row])
  claim never panics
  claim result == @cell(row) and result.size > 8

  start = if row == 0 { 0 } else { @long_ends[row - 1] }
  @long_text[start..@long_ends[row]]
}

pub inline fn Ids.is_same(self, row: Size, other: Ids, other_row: Size) -> Bool {
  claim row < @keys.size and other_row < other.keys.size
  claim result == (@cell(row) == other.cell(other_row))

  key = @keys[row]
  proof if other_row < other.keys.size and @cell(row) == other.cell(other_row) {
    same_id_has_same_key(self, row, other, other_row)
  }

  key == other.keys[other_row] and (not is_long(key) or @long_id(row) == other.long_id(other_row))
}

// Whether every id has only characters from the space to the tilde.
pub simd fn Ids.are_printable_ascii(self) -> Bool {
  claim if result {
    every row in 0..@keys.size {
      every byte in @cell(row) { byte >= ' ' }
    }
  }

  var others: u64 = 0
  for key in @keys {
    others |= if is_long(key) { 0 } else { where_unprintable(key) }
  }

  others == 0 and @long_text.all(byte => byte is ' '..='~')
}

// Sets the top bit of each byte that's neither printable ASCII nor padding.
inline fn where_unprintable(key: u64) -> u64 {
  claim (result == 0) == every at in 0..8 { byte_of(key, at) is 0x20..=0x7e | 0xff } by bits

  // Without their top bits, the bytes can be added to without carrying into each other.
  low = key & 0x7f7f_7f7f_7f7f_7f7f
  from_space = low + 0x6060_6060_6060_6060
  past_tilde = low + 0x0101_0101_0101_0101
  ~((~key & from_space & ~past_tilde) | (key & past_tilde)) & 0x8080_8080_8080_8080
}

// The most that `put` touches, for this row or for all of them together.
pub fn Ids.room_for(self, row: Size) -> Size {
  require row < @keys.size
  claim never panics
  claim result == max(@cell(row).size, 8)

  if is_long(@keys[row]) { @long_id(row).size } else { 8 }
}

pub fn Ids.room_for_all(self) -> Size {
  claim never panics
  claim result == @room_before(@keys.size)

  8 * @keys.size + @long_text.size
}

pub spec fn Ids.room_before(self, row: Int) -> Int { 8 * row + text_before(@long_ends, row) }

// Writes an id at `at`, and returns where it ends. It may overwrite a few bytes after that.
pub inline fn Ids.put(self, row: Size, edit out: [u8], at: Size) -> Size {
  proved require row < @keys.size and at + max(@cell(row).size, 8) <= out.size
  claim never panics
  claim result == at + @cell(row).size and out[..result] == (old out)[..at] + @cell(row)

  key = @keys[row]
  if is_long(key) {
    text = @long_id(row)
    out[at..at + text.size].copy_from(text)
    return at + text.size
  }

  words.store(edit out, at, key)
  at + 8 - (~key).leading_zeros() / 8
}

const needs_quotes = ascii_set(",\"\r\n")

pub spec fn as_cell(text: Str) -> [u8] {
  is_plain = every byte in text.bytes { byte is not ',' | '"' | '\r' | '\n' }
  if is_plain { text.bytes } else { ['"'] + text.replace("\"", "\"\"") + ['"'] }
}

// Appends a text as a CSV cell.
pub fn add_cell(edit out: List<u8>, text: Str) {
  claim out == old out + as_cell(text)

  if text.find_in(needs_quotes) is none {
    out.extend(text)
  } else {
    out.extend("\"{text.replace("\"", "\"\"")}\"")
  }
}

// The id as a person would write it, without a cell's quotes.
pub fn Ids.text(self, row: Size) -> Text {
  var cell = List.filled(@room_for(row), u8(0))
  cell.truncate(@put(row, edit cell, 0))
  if cell[0] != '"' { return cell.into_text_lossy() }
  cell[1..cell.size - 1].utf8_lossy().replace("\"\"", "\"")
}

pub fn Ids.of(texts: [Text]) -> Ids {
  require every text in texts { text.size > 0 }

  var made = Ids()
  for text in texts {
    var cell = List<u8>()
    add_cell(edit cell, text)
    made.push(cell, cell.size)
  }

  made
}
