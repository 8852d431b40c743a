// Writes CSV that's mostly amounts. They never need quotes, so their digits go straight into the
// output, without the cost of making a text of each one for csv.Writer.
import ./money { Total }

const needs_quotes = ascii_set(",\"\r\n")

pub type RowWriter { written: List<u8> = [], is_in_row: Bool = false }

pub fn RowWriter.new() -> RowWriter { RowWriter {} }

pub fn RowWriter.add_header(edit self, names: [Text]) {
  for name in names { @add_text(name) }
  @end_row()
}

inline fn RowWriter.start_cell(edit self) {
  if @is_in_row { @written.push(',') }
  @is_in_row = true
}

pub fn RowWriter.add_text(edit self, text: Str) {
  @start_cell()
  if text.find_in(needs_quotes) is none {
    @written.extend(text)
  } else {
    @written.extend("\"{text.replace("\"", "\"\"")}\"")
  }
}

// Adds cents or hundredths of an hour, with two decimal places.
pub fn RowWriter.add_amount(edit self, hundredths: Total) {
  @start_cell()
  @written.extend_number(hundredths / 100, 10)
  fraction = u8(hundredths % 100)
  @written.extend(['.', '0' + fraction / 10, '0' + fraction % 10])
}

pub fn RowWriter.end_row(edit self) {
  @written.push('\n')
  @is_in_row = false
}

pub fn RowWriter.bytes(self) -> [u8] { @written }

// Keeps the memory for the next rows.
pub fn RowWriter.clear(edit self) { @written.clear() }
