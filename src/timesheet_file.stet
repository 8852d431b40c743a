// Reads the timesheet: each worker's hours and rate, and any charges of their own.
import ./charges { Choice, PackedChoice }
import ./columns
import ./input { Factor, Money, Percent, WrittenAmount, WrittenHours, WrittenRate }
import ./money { Hours, Rate }
import ./payday { Timesheet }
import ./roster { Roster }
import ./rows { Rows }

pub fn read(text: Str, deduction_names: [Text]) -> (Roster, Timesheet) {
  var file = Rows.open(text, [columns.hours, columns.rate] + deduction_names)
  hours_column = file.column(columns.hours)
  rate_column = file.column(columns.rate)
  choice_columns = deduction_names.map(name => file.find_column(name))

  var workers = Roster(), hours = List<Hours>(), rates = List<Rate>()
  var choices = deduction_names.map(_ => List<PackedChoice>())
  while file.next() {
    if workers.add(file.worker()) < hours.size { fail file.repeated_worker() }
    hours.push(
      parse_hours(file.cell(hours_column)) else fail file.unexpected(hours_column, "0.00 to 744.00")
    )
    rates.push(
      parse_rate(file.cell(rate_column)) else fail file.unexpected(rate_column, "0.00 to 9999.99")
    )
    for at, column in choice_columns { choices[at].push(charges.pack(read_choice(file, column))) }
  }

  (workers, Timesheet { hours, rates, choices })
}

fn read_choice(file: Rows, choice_column: Size?) -> Choice {
  column = choice_column else return :standard
  parse_choice(file.cell(column))
    else fail file.unexpected(column, "0.00 to 37200000.00, 0% to 100%, or nothing")
}

fn parse_hours(cell: Str) -> Hours? {
  hours = try WrittenHours.of(try Money.read(cell))
  u32(hours.units)
}

fn parse_rate(cell: Str) -> Rate? {
  rate = try WrittenRate.of(try Money.read(cell))
  u32(rate.units)
}

fn parse_choice(cell: Str) -> Choice? {
  if cell.is_empty() { return :standard }
  if cell.strip_suffix("%") is some(number) {
    percent = try Percent.of(try Factor.read(number))
    return :share(u32(percent.units))
  }

  amount = try WrittenAmount.of(try Money.read(cell))
  :fixed(u32(amount.units))
}
