// Reads a CSV file that has a row for each worker, and says where its mistakes are.
import csv
import ./columns
import ./input { Mistake }

pub type Rows { reader: csv.Reader, worker_column: Size }

// A column that isn't known is refused, since it's likelier to be misspelled than unwanted.
pub fn Rows.open(text: Str, known: [Text]) -> Rows {
  reader = csv.named_reader(text, ',') catch e { fail Mistake { message: "{e}" } }
  for name in reader.names {
    if name != columns.worker and not known.has(name) {
      fail Mistake {
        message: "the column \"{name}\" is unknown, and isn't a deduction in the rules",
      }
    }
  }

  worker_column = reader.names.find(columns.worker) else fail no_column(columns.worker)
  Rows { reader, worker_column }
}

fn no_column(name: Str) -> Mistake { Mistake { message: "there's no \"{name}\" column" } }

pub fn Rows.find_column(self, name: Str) -> Size? { @reader.names.find(name) }

pub fn Rows.column(self, name: Str) -> Size { @find_column(name) else fail no_column(name) }

pub fn Rows.next(edit self) -> Bool {
  @reader.next() catch e { fail Mistake { message: "{e}" } }
}

pub fn Rows.cell(self, column: Size) -> Str { @reader.row[column] }

// A stray space would make one worker into two, each with their own ceilings.
pub fn Rows.worker(self) -> Str {
  id = @cell(@worker_column)
  if id.is_empty() or id.trim().size != id.size {
    fail @unexpected(@worker_column, "an id with no space around it")
  }

  id
}

pub fn Rows.repeated_worker(self) -> Mistake {
  Mistake { message: "line {@reader.line}: \"{@cell(@worker_column)}\" is listed twice" }
}

pub fn Rows.unexpected(self, column: Size, expected: Str) -> Mistake {
  place = "line {@reader.line}: {@reader.names[column]}"
  Mistake { message: "{place}: expected {expected}, but found \"{@cell(column)}\"" }
}
