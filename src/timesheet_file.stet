// Reads the timesheet: each worker's hours and rate, and any charges of their own.
import ./cells { Cells }
import ./charges { Choice, PackedChoice }
import ./columns
import ./id_index { IdIndex }
import ./ids { Ids }
import ./input {
  Factor, Flawed, Percent, WrittenAmount, WrittenHours, WrittenRate, amount_in, parse_money,
}
import ./money { Hours, Rate, max_hours, max_rate }
import ./narrow { Narrow }
import ./payday { Timesheet }
import ./places { Row, are_rows_of, batch_size }
import ./rows { Rows }
import ./source { Source }

// Where each column is in the file. `choices` has an item for each deduction.
data Layout { width: Size, worker: Size, hours: Size, rate: Size, choices: List<Size?> }

// One batch's. A deduction that has no column has no `choices`.
data Numbers { hours: Narrow, rates: Narrow, choices: List<Narrow?> }

// What the timesheet says of one worker. There's a choice for each deduction.
pub spec data Entry { id: List<u8>, hours: Int, rate: Int, choices: List<Int> }

spec fn entry_of(workers: Ids, numbers: Numbers, row: Int) -> Entry {
  require 0 <= row < workers.keys.size

  Entry {
    id: workers.cell(row),
    hours: numbers.hours.numbers().get(row) else 0,
    rate: numbers.rates.numbers().get(row) else 0,
    choices: numbers.choices.map(column => code_in(column, row)),
  }
}

spec fn code_in(column: Narrow?, row: Int) -> Int {
  if column is some(codes) { codes.numbers().get(row) else 0 } else { charges.pack(:standard) }
}

spec fn is_column(column: Narrow, rows: Int, most: Int) -> Bool {
  column.numbers().size == rows and every number in column.numbers() { 0 <= number <= most }
}

spec fn is_batch(workers: Ids, numbers: Numbers, deductions: Int) -> Bool {
  rows = workers.keys.size
  rows <= batch_size
    and is_column(numbers.hours, rows, max_hours)
    and is_column(numbers.rates, rows, max_rate)
    and numbers.choices.size == deductions
    and every column in numbers.choices {
      if column is some(codes) { is_column(codes, rows, charges.last_code) }
    }
}

// The workers who are being paid, in batches.
pub type Roster {
  pub readonly deductions: Size,
  pub readonly ids: List<Ids> = [],
  numbers: List<Numbers> = [],
}
  claim @numbers.size == @ids.size
  claim every batch in 0..@ids.size { is_batch(@ids[batch], @numbers[batch], @deductions) }

pub spec fn Roster.entry(self, batch: Int, row: Int) -> Entry {
  require 0 <= batch < @ids.size, 0 <= row < @ids[batch].keys.size

  entry_of(@ids[batch], @numbers[batch], row)
}

spec fn entries_of(workers: Ids, numbers: Numbers) -> [Entry] {
  claim result.size == workers.keys.size
  claim every row in 0..result.size { result[row] == entry_of(workers, numbers, row) }

  range_list(0, workers.keys.size).map(row => entry_of(workers, numbers, row))
}

spec fn all_entries(workers: [Ids], numbers: [Numbers], batches: Int) -> [Entry] {
  if not 0 < batches <= min(workers.size, numbers.size) { return [] }
  all_entries(workers, numbers, batches - 1)
    + entries_of(workers[batches - 1], numbers[batches - 1])
}

// Everyone, a batch after another.
pub spec fn Roster.entries(self) -> [Entry] { all_entries(@ids, @numbers, @ids.size) }

pub spec fn Roster.entries_in(self, batch: Int) -> [Entry] {
  require 0 <= batch < @ids.size
  claim result.size == @ids[batch].keys.size
    and every row, entry in result { entry == @entry(batch, row) }

  entries_of(@ids[batch], @numbers[batch])
}

pub spec fn Roster.entries_before(self, batch: Int) -> [Entry] {
  claim if batch == @ids.size { result == @entries() }
  claim if batch == 0 { result == [] }

  all_entries(@ids, @numbers, batch)
}

proof fn entries_join(
  first: [Ids],
  first_numbers: [Numbers],
  second: [Ids],
  second_numbers: [Numbers],
) {
  require first.size == first_numbers.size, second.size == second_numbers.size
  claim all_entries(first + second, first_numbers + second_numbers, first.size + second.size)
    == all_entries(first, first_numbers, first.size)
      + all_entries(second, second_numbers, second.size)

  prove every count in 0..=second.size {
    all_entries(first + second, first_numbers + second_numbers, first.size + count)
      == all_entries(first, first_numbers, first.size) + all_entries(second, second_numbers, count)
  }
}

fn Roster.append(edit self, take more: Roster) {
  require more.deductions == @deductions
  claim @entries() == (old self).entries() + more.entries() and @deductions == old @deductions

  proof entries_join(@ids, @numbers, more.ids, more.numbers)
  @ids.append(take more.ids)
  @numbers.append(take more.numbers)
}

fn known_columns(deduction_names: [Text]) -> List<Text> {
  [columns.hours, columns.rate] + deduction_names
}

fn Layout.of(file: Rows, deduction_names: [Text]) -> Layout {
  claim if succeeds {
    result.worker == file.worker_column
      and file.names().find(columns.hours) == result.hours
      and file.names().find(columns.rate) == result.rate
      and result.choices.size == deduction_names.size
      and every at, name in deduction_names { result.choices[at] == file.names().find(name) }
  }

  Layout {
    width: file.width(),
    worker: file.worker_column,
    hours: file.column(columns.hours),
    rate: file.column(columns.rate),
    choices: deduction_names.map(name => file.find_column(name)),
  }
}

pub fn read(file: Source, deduction_names: [Text]) -> (Roster, IdIndex) {
  claim if succeeds {
    result.1.is_of(result.0.ids)
      and id_index.are_distinct(result.0.ids)
      and result.0.deductions == deduction_names.size
  }

  known = known_columns(deduction_names)
  layout = file.layout(header => Layout.of(Rows.open(header, known), deduction_names))
  roster = file.fold(
    layout.width,
    Roster { deductions: deduction_names.size },
    piece => read_piece(piece, layout),
    (edit all, take more) => all.append(more),
  )

  index = IdIndex.of(roster.ids)
  (roster, index)
}

// What a cell of a deduction's column means.
spec fn choice_is_in(choice: Choice, cell: [u8]) -> Bool {
  match choice {
    :standard => cell.size == 0
    :fixed(amount) => amount_in(cell) == amount
    :share(share) => cell.last() == '%'
      and cell[..cell.size - 1].utf8() is some(number)
      and Factor.read(number) is some(percent)
      and percent.units == share
  }
}

spec fn code_is_in(code: Int, cell: [u8]) -> Bool {
  opaque
  0 <= code <= charges.last_code and choice_is_in(charges.unpack(u32(code)), cell)
}

// The entry is what this row of the file says. A deduction that has no column is like an empty
// cell.
spec fn is_written_in(entry: Entry, piece: Cells, layout: Layout, row: Int) -> Bool {
  entry.id == piece.cell(row, layout.worker)
    and amount_in(piece.cell(row, layout.hours)) == entry.hours
    and amount_in(piece.cell(row, layout.rate)) == entry.rate
    and entry.choices.size == layout.choices.size
    and every at, found in layout.choices {
      code_is_in(
        entry.choices[at],
        if found is some(column) { piece.cell(row, column) } else { [] },
      )
    }
}

fn read_piece(piece: Cells, layout: Layout) -> Roster {
  // Every row is on the roster, once and in order.
  claim if succeeds {
    result.entries().size == piece.rows()
      and every row, entry in result.entries() { is_written_in(entry, piece, layout, row) }
  }

  deductions = layout.choices.size
  var found = Roster { deductions }, scratch = List.filled(min(batch_size, piece.rows()), 0)
  for batch in 0..piece.rows().ceil_div(batch_size) {
    invariant found.entries().size == min(batch * batch_size, piece.rows())

    first = batch * batch_size
    found.append(read_batch(piece, layout, first, edit scratch.first_items(piece.rows() - first)))
  }

  found
}

// Reads as many rows as `scratch` has room for.
fn read_batch(piece: Cells, layout: Layout, first: Size, edit scratch: [Int]) -> Roster {
  require scratch.size <= batch_size
  claim if succeeds {
    result.entries().size == scratch.size
      and every row, entry in result.entries() { is_written_in(entry, piece, layout, first + row) }
  }

  workers = piece.ids(layout.worker, first, scratch.size)
  hours = read_numbers(piece, layout.hours, first, edit scratch, max_hours)
  rates = read_numbers(piece, layout.rate, first, edit scratch, max_rate)
  var choices = List<Narrow?>()
  for at, column in layout.choices {
    invariant choices.size == at

    invariant every done in 0..at {
      every row in 0..scratch.size {
        code_is_in(
          code_in(choices[done], row),
          if layout.choices[done] is some(from) { piece.cell(first + row, from) } else { [] },
        )
      }
    }

    prove code_is_in(charges.pack(:standard), [])

    choices.push(
      if column is some(from) { read_choices(piece, from, first, edit scratch) } else { none }
    )
  }

  numbers = Numbers { hours, rates, choices }
  Roster { deductions: choices.size, ids: [workers], numbers: [numbers] }
}

fn read_numbers(piece: Cells, column: Size, first: Size, edit amounts: [Int], most: u32) -> Narrow {
  claim if succeeds {
    is_column(result, amounts.size, most) and every row, number in result.numbers() {
      amount_in(piece.cell(first + row, column)) == number
    }
  }

  piece.read_amounts(column, first, edit amounts)
  Narrow.of(amounts, most) else fail Flawed {}
}

fn read_choices(piece: Cells, column: Size, first: Size, edit codes: [Int]) -> Narrow {
  claim if succeeds {
    is_column(result, codes.size, charges.last_code)
      and every row, code in result.numbers() { code_is_in(code, piece.cell(first + row, column)) }
  }

  piece.amounts(column, first, edit codes)
  pack_usual(edit codes)

  piece.parse_unusual(column, first, edit codes, cell => parse_code(cell))
  Narrow.of(codes, charges.last_code) else panic("every code is in range")
}

simd fn pack_usual(edit amounts: [Int]) {
  claim every row, amount in old amounts {
    amounts[row]
      == if amount >= 0 { amount + 1 } else if amount == cells.empty { 0 } else { cells.unusual }
  }

  for edit amount in amounts {
    fixed = Int(charges.pack(:fixed(u32(max(amount, 0)))))
    other = if amount == cells.empty { Int(charges.pack(:standard)) } else { cells.unusual }
    amount = if amount >= 0 { fixed } else { other }
  }
}

fn parse_code(cell: Str) -> Int? {
  claim if result is some(code) { code_is_in(code, cell.bytes) }

  choice = try parse_choice(cell)
  Int(charges.pack(choice))
}

// A row of the timesheet has this entry's numbers.
pub spec fn has_entry(sheet: Timesheet, row: Int, entry: Entry) -> Bool {
  0 <= row < sheet.hours.size
    and sheet.hours[row] == entry.hours
    and sheet.rates[row] == entry.rate
    and sheet.choices.size == entry.choices.size
    and every at, column in sheet.choices { column[row] == entry.choices[at] }
}

// These rows of one batch.
pub simd fn Roster.timesheet(self, batch: Size, wanted: [Row]) -> Timesheet {
  proved require batch < @ids.size and are_rows_of(wanted, @ids[batch].keys.size)
  claim never panics
  claim result.hours.size == wanted.size and result.choices.size == @deductions
  claim every at, row in wanted { has_entry(result, at, @entry(batch, row)) }

  numbers = @numbers[batch]
  proof places.all_rows_are_in_place(wanted, @ids[batch].keys.size)
  var choices = List<List<PackedChoice>>()
  for count, column in numbers.choices {
    invariant choices.size == count and every done, codes in choices {
      codes.size == wanted.size
        and every at, row in wanted { codes[at] == code_in(numbers.choices[done], row) }
    }

    choices.push(match column {
      some(codes) => codes.pick(wanted, code => PackedChoice(code))
      none => List.filled(wanted.size, charges.pack(:standard))
    })
  }

  Timesheet {
    hours: numbers.hours.pick(wanted, hours => Hours(hours)),
    rates: numbers.rates.pick(wanted, rate => Rate(rate)),
    choices,
  }
}

// Fails with the file's first mistake, if it has one.
pub fn check(text: Str, deduction_names: [Text]) {
  var file = Rows.open(text, known_columns(deduction_names))
  Layout { hours, rate, choices, .. } = Layout.of(file, deduction_names)
  choice_columns = choices.filter_map(column => column)
  while file.next() {
    if parse_hours(file.cell(hours)) is none { fail file.unexpected(hours, "0.00 to 744.00") }
    if parse_rate(file.cell(rate)) is none { fail file.unexpected(rate, "0.00 to 9999.99") }
    for column in choice_columns {
      if parse_choice(file.cell(column)) is none {
        fail file.unexpected(column, "0.00 to 37200000.00, 0% to 100%, or nothing")
      }
    }
  }
}

fn parse_hours(cell: Str) -> Hours? {
  hours = try WrittenHours.of(try parse_money(cell))
  u32(hours.units)
}

fn parse_rate(cell: Str) -> Rate? {
  rate = try WrittenRate.of(try parse_money(cell))
  u32(rate.units)
}

fn parse_choice(cell: Str) -> Choice? {
  claim if result is some(choice) { choice_is_in(choice, cell.bytes) }

  if cell.is_empty() { return :standard }
  if cell.strip_suffix("%") is some(number) {
    percent = try Percent.of(try Factor.read(number))
    return :share(u32(percent.units))
  }

  amount = try WrittenAmount.of(try parse_money(cell))
  :fixed(u32(amount.units))
}
