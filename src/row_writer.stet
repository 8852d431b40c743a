// Writes CSV that's mostly amounts. They never need quotes, so their digits go straight into the
// output, without the cost of making a text of each one for csv.Writer.
import ./money { Total }

const needs_quotes = ascii_set(",\"\r\n")

pub type RowWriter { bytes: List<u8> = [], is_in_row: Bool = false }

pub fn RowWriter.new(header: [Text]) -> RowWriter {
  var out = RowWriter {}
  for name in header { out.add_text(name) }
  out.end_row()
  out
}

inline fn RowWriter.start_cell(edit self) {
  if @is_in_row { @bytes.push(',') }
  @is_in_row = true
}

pub fn RowWriter.add_text(edit self, text: Str) {
  @start_cell()
  if text.find_in(needs_quotes) is none {
    @bytes.extend(text)
  } else {
    @bytes.extend("\"{text.replace("\"", "\"\"")}\"")
  }
}

// Adds cents or hundredths of an hour, with two decimal places.
pub fn RowWriter.add_amount(edit self, hundredths: Total) {
  @start_cell()
  @bytes.extend_number(hundredths / 100, 10)
  fraction = u8(hundredths % 100)
  @bytes.extend(['.', '0' + fraction / 10, '0' + fraction % 10])
}

pub fn RowWriter.end_row(edit self) {
  @bytes.push('\n')
  @is_in_row = false
}

pub fn RowWriter.finish(take self) -> List<u8> { @bytes }
