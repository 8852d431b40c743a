// Goes through a CSV file that has a row for each worker, and says where its mistakes are.
import csv
import ./columns
import ./id_rules { Fault }
import ./input { Mistake }

pub type Rows { reader: csv.Reader, pub readonly worker_column: Size, seen: Set<Text> = Set() }

// The header's cells.
pub spec fn Rows.names(self) -> [Text] { @reader.names }

// A column that isn't known is refused, since it's likelier to be misspelled than unwanted.
pub fn Rows.open(text: Str, known: [Text]) -> Rows {
  claim if succeeds {
    result.names().get(result.worker_column) is some(name) and name == columns.worker
  }

  if not (text.is_empty() or text.ends_with("\n")) {
    fail Mistake {
      message: "it may have been cut off, as its last line doesn't end in LF or CRLF. "
        + "If the file is whole, end the last line",
    }
  }

  reader = csv.named_reader(text, ',') catch e { fail Mistake { message: "{e}" } }
  for name in reader.names {
    if name != columns.worker and not known.has(name) { fail unknown_column(name, known) }
  }

  worker_column = reader.names.find(columns.worker) else fail no_column(columns.worker)
  Rows { reader, worker_column }
}

fn unknown_column(name: Str, known: [Text]) -> Mistake {
  if known.is_empty() {
    Mistake { message: "expected just the column \"{columns.worker}\", but found \"{name}\"" }
  } else {
    Mistake { message: "the column \"{name}\" is unknown, and isn't a deduction in the rules" }
  }
}

fn no_column(name: Str) -> Mistake { Mistake { message: "there's no \"{name}\" column" } }

pub fn Rows.find_column(self, name: Str) -> Size? {
  claim result == @names().find(name)

  @reader.names.find(name)
}

pub fn Rows.column(self, name: Str) -> Size { @find_column(name) else fail no_column(name) }

pub fn Rows.width(self) -> Size { @reader.names.size }

// Moves to the next row, and checks its id.
pub fn Rows.next(edit self) -> Bool {
  if not (@reader.next() catch e { fail Mistake { message: "{e}" } }) { return false }
  id = @reader.row[@worker_column]

  // Refuse all that Cells.ids does, or `source.read_text` will panic for want of a mistake.
  if id_rules.fault_in(id) is some(fault) { fail @bad_id(id, fault) }
  if not @seen.add(id) { fail @mistake("\"{id}\" is listed twice") }
  true
}

fn Rows.bad_id(self, id: Str, fault: Fault) -> Mistake {
  match fault {
    :empty | :space_around => @unexpected(@worker_column, "an id with no space around it")
    :formula => @mistake("a spreadsheet would take the id \"{id}\" for a formula")
    :control_char => @mistake("the id has a line break or another control character")
  }
}

fn Rows.mistake(self, message: Str) -> Mistake {
  Mistake { message: "line {@reader.line}: {message}" }
}

pub fn Rows.cell(self, column: Size) -> Str { @reader.row[column] }

pub fn Rows.unexpected(self, column: Size, expected: Str) -> Mistake {
  @mistake("{@reader.names[column]}: expected {expected}, but found \"{@cell(column)}\"")
}
