// Reads the timesheet: each worker's hours and rate, and any charges of their own.
import ./cells { Cells, unusual }
import ./charges { Choice, PackedChoice }
import ./columns
import ./id_index { IdIndex }
import ./ids { Ids }
import ./input { Factor, Flawed, Money, Percent, WrittenAmount, WrittenHours, WrittenRate }
import ./money { Hours, Rate, max_hours, max_rate }
import ./packed { Packed }
import ./payday { Timesheet }
import ./places { Row, batch_size }
import ./rows { Rows }
import ./source { Source }

// Where each column is in the file. `choices` has an item for each deduction.
data Layout { width: Size, worker: Size, hours: Size, rate: Size, choices: List<Size?> }

// The workers who are being paid, in batches. Their numbers are in the file's columns.
pub type Roster { pub readonly ids: List<Ids> = [], numbers: List<Packed> = [], layout: Layout }

fn known_columns(deduction_names: [Text]) -> List<Text> {
  [columns.hours, columns.rate] + deduction_names
}

fn Layout.of(file: Rows, deduction_names: [Text]) -> Layout {
  Layout {
    width: file.width(),
    worker: file.worker_column,
    hours: file.column(columns.hours),
    rate: file.column(columns.rate),
    choices: deduction_names.map(name => file.find_column(name)),
  }
}

pub fn read(file: Source, deduction_names: [Text]) -> (Roster, IdIndex) {
  known = known_columns(deduction_names)
  layout = file.layout(header => Layout.of(Rows.open(header, known), deduction_names))
  roster = file.fold(
    layout.width,
    Roster { layout },
    piece => read_piece(piece, layout),
    (edit all, take more) => {
      all.ids.append(take more.ids)
      all.numbers.append(take more.numbers)
    },
  )

  index = IdIndex.of(roster.ids)
  (roster, index)
}

fn read_piece(take piece: Cells, layout: Layout) -> Roster {
  choice_columns = layout.choices.filter_map(column => column)
  for row in 0..piece.rows() {
    first = row * piece.width
    piece.amounts[first + layout.worker] = 0
    read_number(edit piece, first + layout.hours, max_hours, cell => Int(try parse_hours(cell)))
    read_number(edit piece, first + layout.rate, max_rate, cell => Int(try parse_rate(cell)))
    for column in choice_columns { read_choice(edit piece, first + column) }
  }

  var found = Roster { layout }
  for first in 0..piece.rows() by batch_size {
    size = min(batch_size, piece.rows() - first)
    found.ids.push(piece.ids(layout.worker, first, size))
    found.numbers.push(Packed.of(piece.amounts_in(first, size), piece.width))
  }

  found
}

inline fn read_number(edit piece: Cells, cell: Size, most: Int, parse: fn(Str) -> Int?) {
  if 0 <= piece.amounts[cell] <= most { return }
  piece.amounts[cell] = parse(piece.text(cell)) else fail Flawed {}
}

inline fn read_choice(edit piece: Cells, cell: Size) {
  piece.amounts[cell] = if piece.is_empty(cell) {
    charges.pack(:standard)
  } else if piece.amounts[cell] != unusual {
    charges.pack(:fixed(u32(piece.amounts[cell])))
  } else {
    charges.pack(parse_choice(piece.text(cell)) else fail Flawed {})
  }
}

// These rows of one batch.
pub simd fn Roster.timesheet(self, batch: Size, wanted: [Row]) -> Timesheet {
  numbers = @numbers[batch]
  Timesheet {
    hours: numbers.column(@layout.hours, wanted, hours => Hours(u32(hours))),
    rates: numbers.column(@layout.rate, wanted, rate => Rate(u32(rate))),
    choices: @layout.choices.map(found => {
      column = found else return List.filled(wanted.size, charges.pack(:standard))
      numbers.column(column, wanted, code => PackedChoice(u32(code)))
    }),
  }
}

// Fails with the file's first mistake, if it has one.
pub fn check(text: Str, deduction_names: [Text]) {
  var file = Rows.open(text, known_columns(deduction_names))
  Layout { hours, rate, choices, .. } = Layout.of(file, deduction_names)
  choice_columns = choices.filter_map(column => column)
  while file.next() {
    if parse_hours(file.cell(hours)) is none { fail file.unexpected(hours, "0.00 to 744.00") }
    if parse_rate(file.cell(rate)) is none { fail file.unexpected(rate, "0.00 to 9999.99") }
    for column in choice_columns {
      if parse_choice(file.cell(column)) is none {
        fail file.unexpected(column, "0.00 to 37200000.00, 0% to 100%, or nothing")
      }
    }
  }
}

fn parse_hours(cell: Str) -> Hours? {
  hours = try WrittenHours.of(try Money.read(cell))
  u32(hours.units)
}

fn parse_rate(cell: Str) -> Rate? {
  rate = try WrittenRate.of(try Money.read(cell))
  u32(rate.units)
}

fn parse_choice(cell: Str) -> Choice? {
  if cell.is_empty() { return :standard }
  if cell.strip_suffix("%") is some(number) {
    percent = try Percent.of(try Factor.read(number))
    return :share(u32(percent.units))
  }

  amount = try WrittenAmount.of(try Money.read(cell))
  :fixed(u32(amount.units))
}
