// Reads the timesheet: each worker's hours and rate, and any charges of their own.
import ./cells { Cells }
import ./charges { Choice, PackedChoice }
import ./columns
import ./id_index { IdIndex }
import ./ids { Ids }
import ./input { Factor, Flawed, Money, Percent, WrittenAmount, WrittenHours, WrittenRate }
import ./money { Hours, Rate, max_hours, max_rate }
import ./narrow { Narrow }
import ./payday { Timesheet }
import ./places { Row, batch_size }
import ./rows { Rows }
import ./source { Source }

// Where each column is in the file. `choices` has an item for each deduction.
data Layout { width: Size, worker: Size, hours: Size, rate: Size, choices: List<Size?> }

// One batch's. A deduction that has no column has no `choices`.
data Numbers { hours: Narrow, rates: Narrow, choices: List<Narrow?> }

// The workers who are being paid, in batches.
pub type Roster { pub readonly ids: List<Ids> = [], numbers: List<Numbers> = [] }

fn known_columns(deduction_names: [Text]) -> List<Text> {
  [columns.hours, columns.rate] + deduction_names
}

fn Layout.of(file: Rows, deduction_names: [Text]) -> Layout {
  Layout {
    width: file.width(),
    worker: file.worker_column,
    hours: file.column(columns.hours),
    rate: file.column(columns.rate),
    choices: deduction_names.map(name => file.find_column(name)),
  }
}

pub fn read(file: Source, deduction_names: [Text]) -> (Roster, IdIndex) {
  known = known_columns(deduction_names)
  layout = file.layout(header => Layout.of(Rows.open(header, known), deduction_names))
  roster = file.fold(
    layout.width,
    Roster {},
    piece => read_piece(piece, layout),
    (edit all, take more) => {
      all.ids.append(take more.ids)
      all.numbers.append(take more.numbers)
    },
  )

  index = IdIndex.of(roster.ids)
  (roster, index)
}

fn read_piece(piece: Cells, layout: Layout) -> Roster {
  var found = Roster {}, scratch = List.filled(min(batch_size, piece.rows()), 0)
  for first in 0..piece.rows() by batch_size {
    edit amounts = scratch.first_items(piece.rows() - first)
    found.ids.push(piece.ids(layout.worker, first, amounts.size))
    found.numbers.push(Numbers {
      hours: read_numbers(
        piece,
        layout.hours,
        first,
        edit amounts,
        max_hours,
        cell => u32(try parse_hours(cell)),
      ),
      rates: read_numbers(
        piece,
        layout.rate,
        first,
        edit amounts,
        max_rate,
        cell => u32(try parse_rate(cell)),
      ),
      choices: layout.choices.map(column => read_choices(piece, try column, first, edit amounts)),
    })
  }

  found
}

fn read_numbers(
  piece: Cells,
  column: Size,
  first: Size,
  edit amounts: [Int],
  most: u32,
  parse: fn(Str) -> u32?,
) -> Narrow {
  piece.amounts(column, first, edit amounts)
  piece.parse_unusual(column, first, edit amounts, cell => Int(try parse(cell)))
  Narrow.of(amounts, most) else fail Flawed {}
}

fn read_choices(piece: Cells, column: Size, first: Size, edit codes: [Int]) -> Narrow {
  piece.amounts(column, first, edit codes)
  pack_usual(edit codes)
  piece.parse_unusual(column, first, edit codes, cell => Int(charges.pack(try parse_choice(cell))))
  Narrow.of(codes, charges.last_code) else panic("every code is in range")
}

simd fn pack_usual(edit amounts: [Int]) {
  for edit amount in amounts {
    fixed = Int(charges.pack(:fixed(u32(max(amount, 0)))))
    other = if amount == cells.empty { Int(charges.pack(:standard)) } else { cells.unusual }
    amount = if amount >= 0 { fixed } else { other }
  }
}

// These rows of one batch, which rise.
pub simd fn Roster.timesheet(self, batch: Size, wanted: [Row]) -> Timesheet {
  numbers = @numbers[batch]
  var choices = List<List<PackedChoice>>()
  for column in numbers.choices {
    choices.push(match column {
      some(codes) => codes.pick(wanted, code => PackedChoice(code))
      none => List.filled(wanted.size, charges.pack(:standard))
    })
  }

  Timesheet {
    hours: numbers.hours.pick(wanted, hours => Hours(hours)),
    rates: numbers.rates.pick(wanted, rate => Rate(rate)),
    choices,
  }
}

// Fails with the file's first mistake, if it has one.
pub fn check(text: Str, deduction_names: [Text]) {
  var file = Rows.open(text, known_columns(deduction_names))
  Layout { hours, rate, choices, .. } = Layout.of(file, deduction_names)
  choice_columns = choices.filter_map(column => column)
  while file.next() {
    if parse_hours(file.cell(hours)) is none { fail file.unexpected(hours, "0.00 to 744.00") }
    if parse_rate(file.cell(rate)) is none { fail file.unexpected(rate, "0.00 to 9999.99") }
    for column in choice_columns {
      if parse_choice(file.cell(column)) is none {
        fail file.unexpected(column, "0.00 to 37200000.00, 0% to 100%, or nothing")
      }
    }
  }
}

fn parse_hours(cell: Str) -> Hours? {
  hours = try WrittenHours.of(try Money.read(cell))
  u32(hours.units)
}

fn parse_rate(cell: Str) -> Rate? {
  rate = try WrittenRate.of(try Money.read(cell))
  u32(rate.units)
}

fn parse_choice(cell: Str) -> Choice? {
  if cell.is_empty() { return :standard }
  if cell.strip_suffix("%") is some(number) {
    percent = try Percent.of(try Factor.read(number))
    return :share(u32(percent.units))
  }

  amount = try WrittenAmount.of(try Money.read(cell))
  :fixed(u32(amount.units))
}
