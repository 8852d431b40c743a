// What a worker's id may be, in any of the files.
//
// The quick reader (Cells.ids) and the slow one (Rows.next) both go by `fault_in`, so add any new
// rule there, and see that `is_plainly_fine` lets no id past it. If the quick reader alone refused
// an id, `source.read_text` would panic.
import masks
import unicode
import ./input { is_formula, is_formula_sign }

pub type Fault = empty | space_around | formula | control_char

// The first rule that an id breaks, if there is one.
pub fn fault_in(id: Str) -> Fault? {
  claim if result is none {
    id.size > 0 and not is_formula(id) and every byte in id.bytes { byte >= ' ' }
  }

  if id.is_empty() { return :empty }
  if has_space_around(id) { return :space_around }
  if is_formula(id) { return :formula }
  if has_control_char(id) { return :control_char }
  none
}

// A stray space would make one worker into two, each with their own ceilings. A spreadsheet's
// no-break space is as hard to see as any other.
fn has_space_around(id: Str) -> Bool { unicode.trim(id).size != id.size }

// U+0000 to U+001F, and U+007F to U+009F. A line break in an id is likely to be from two stray
// quotes, which have joined the rows between them.
fn has_control_char(id: [u8]) -> Bool {
  any at, byte in id {
    byte < ' ' or byte == 0x7f or (byte == 0xc2 and id.get(at + 1) is some(0x80..=0x9f))
  }
}

// A shortcut past `fault_in`, for everyday ids. It may be false of any id, and has to be if that
// has a fault. The id's cell is the first `size` bytes of `text`, and is tested 16 bytes at a time.
pub inline fn is_plainly_fine(text: [u8], size: Int) -> Bool {
  claim if result {
    size <= text.size and every at in 0..size { text[at] >= ' ' }
  }

  if not (0 < size <= text.size - 16 and has_plain_ends(text[..size])) { return false }
  for at in 0..size by 16 {
    invariant every done in 0..min(at, size) { text[done] >= ' ' }

    block = text[at..at + 16]

    // Every control character starts with one of these bytes.
    suspects = masks.bitmask_x16(lane => block[lane] is 0..=0x1f | 0x7f | 0xc2)
    if suspects != 0 { return at + suspects.trailing_zeros() >= size }
  }

  true
}

inline fn has_plain_ends(cell: [u8]) -> Bool {
  last = cell.size - 1
  if is_plain_first(cell[0]) { return is_plain_last(cell[last]) }
  is_quoted = cell.size > 2 and cell[0] == '"' and cell[last] == '"'
  is_quoted and is_plain_first(cell[1]) and is_plain_last(cell[last - 1])
}

// Any kind of space, and a quote, has bytes that are outside this range.
inline fn is_plain_last(byte: u8) -> Bool { byte is '#'..='~' }

// Most ids start with a letter or a digit, which is the quicker test.
inline fn is_plain_first(byte: u8) -> Bool {
  byte is 'A'..='~' | '0'..='9' or (is_plain_last(byte) and not is_formula_sign(byte))
}
