// Writes a payday's three files a part at a time, and a summary of them.
//
// The files have to be written one after another. Working a batch's slips out again for each file
// is quicker than keeping them all, and takes no memory.
import ./clerk
import ./columns
import ./ids { Ids }
import ./input { Money }
import ./money { Cents }
import ./payday { Slips }
import ./places { Row }
import ./row_writer { Cell, Column, RowWriter }
import ./rules { Rules }
import ./totals_file
import ./workforce { Batch, Workforce }

// What one batch's slips come to. `owing` has the rows that have something postponed.
pub data Tally {
  workers: Int,
  gross: Int,
  take_home: Int,
  deducted: Int,
  postponed: Int,
  owing: List<Row>,
}

// Handing a part to another core costs a few microseconds, so each has several batches.
const batches_in_a_part = 4

// The batches of a part start with number `first`.
pub type Part =
  | slips_header
  | slips(first: Int)
  | totals_header
  | paid_totals(first: Int)
  | unpaid_totals(first: Int)
  | postponed_header
  | postponed(first: Int, owing: List<List<Row>>)

fn in_parts(batches: Int, part: fn(Int) -> Part) -> List<Part> {
  List.filled_by(batches.ceil_div(batches_in_a_part), at => part(at * batches_in_a_part))
}

pub fn slips_parts(workers: Workforce) -> List<Part> {
  [Part.slips_header] + in_parts(workers.paid_batches(), first => :slips(first))
}

pub fn totals_parts(workers: Workforce) -> List<Part> {
  [Part.totals_header]
    + in_parts(workers.paid_batches(), first => :paid_totals(first))
    + in_parts(workers.unpaid_batches(), first => :unpaid_totals(first))
}

// `tallies` are those of the slips.
pub fn postponed_parts(tallies: [Tally]) -> List<Part> {
  [Part.postponed_header] + in_parts(tallies.size, first => {
    :postponed(first, tallies[first..].first_items(batches_in_a_part).map(batch => batch.owing))
  })
}

// Returns a tally for each batch of slips.
pub fn write(edit out: RowWriter, part: Part, workers: Workforce) -> List<Tally> {
  firm = workers.firm
  names = firm.deductions.map(deduction => deduction.name)
  var tallies = List<Tally>()
  match part {
    :slips_header => out.add_header(slip_columns(names))
    :slips(first) => for number in first..min(first + batches_in_a_part, workers.paid_batches()) {
      batch = workers.paid(number)
      slips = payday.calculate(firm, batch.sheet, batch.so_far)
      add_slips(edit out, batch, slips)
      tallies.push(tally(slips))
    }
    :totals_header => totals_file.write_header(edit out, names)
    :paid_totals(first) => for number in first..min(
      first + batches_in_a_part,
      workers.paid_batches(),
    ) {
      add_totals(edit out, firm, workers.paid(number))
    }
    :unpaid_totals(first) => for number in first..min(
      first + batches_in_a_part,
      workers.unpaid_batches(),
    ) {
      add_totals(edit out, firm, workers.unpaid(number))
    }
    :postponed_header => out.add_header([columns.worker, "deduction", "due", "taken", "postponed"])
    :postponed(first, owing) => for at, rows in owing {
      batch = workers.some_paid(first + at, rows)
      add_postponed(edit out, batch.ids, names, payday.calculate(firm, batch.sheet, batch.so_far))
    }
  }

  tallies
}

fn add_totals(edit out: RowWriter, firm: Rules, batch: Batch) {
  proved require batch.can_be_paid(firm)

  totals_file.write(edit out, batch.ids, payday.run(firm, batch.sheet, batch.so_far).year_to_date)
}

fn slip_columns(deduction_names: [Text]) -> List<Text> {
  leading: List<Text> = [
    columns.worker,
    columns.hours,
    columns.rate,
    columns.base_pay,
    columns.overtime_premium,
    columns.gross,
  ]
  leading + deduction_names + [columns.take_home]
}

fn add_slips(edit out: RowWriter, batch: Batch, slips: Slips) {
  hours = batch.sheet.hours.map(worked => Cents(worked))
  rates = batch.sheet.rates.map(rate => Cents(rate))
  earned = slips.earnings
  var amounts: List<Column> = [
    :cents(hours),
    :cents(rates),
    :cents(earned.base_pay),
    :cents(earned.overtime_premium),
    :cents(earned.gross),
  ]
  for line in slips.lines { amounts.push(:cents(line.taken)) }
  amounts.push(:cents(slips.take_home))
  out.add_rows(batch.ids, amounts)
}

fn add_postponed(edit out: RowWriter, workers: Ids, deduction_names: [Text], slips: Slips) {
  names = deduction_names.map(name => Cell(name))
  for row in 0..slips.take_home.size {
    for at, line in slips.lines {
      if line.postponed[row] == 0 { continue }
      out.add_id(workers, row)
      out.add_cell(names[at])
      out.add_amount(line.taken[row] + line.postponed[row])
      out.add_amount(line.taken[row])
      out.add_amount(line.postponed[row])
      out.end_row()
    }
  }
}

simd fn sum(amounts: [Cents]) -> Int {
  var total = 0
  for amount in amounts { total += amount }
  total
}

// Adds one to each row's count if it has something postponed.
simd fn count_postponed(postponed: [money.Total], edit counts: [Size]) {
  require counts.size == postponed.size

  for row, amount in postponed { counts[row] += Int(amount > 0) }
}

fn tally(slips: Slips) -> Tally {
  var counts: List<Size> = List.filled(slips.take_home.size, 0)
  for line in slips.lines { count_postponed(line.postponed, edit counts) }
  var owing = List.filled(counts.size, u16(0)), found = 0
  for row, count in counts {
    owing[found] = u16(row)
    found += Int(count > 0)
  }

  Tally {
    workers: counts.size,
    gross: sum(slips.earnings.gross),
    take_home: sum(slips.take_home),
    deducted: slips.lines.sum(line => sum(line.taken)),
    postponed: counts.sum(count => Int(count)),
    owing: copy owing[..found],
  }
}

fn for_people(cents: Int) -> Text { Money.units(cents).text().with_commas() }

pub fn summary(tallies: [Tally]) -> Text {
  gross = for_people(tallies.sum(batch => batch.gross))
  take_home = for_people(tallies.sum(batch => batch.take_home))
  deducted = for_people(tallies.sum(batch => batch.deducted))
  postponed = tallies.sum(batch => batch.postponed).with_noun("deduction", "deductions")
  workers = tallies.sum(batch => batch.workers).with_noun("worker", "workers")
  "Paid {workers}: {gross} gross = {take_home} take-home + {deducted} deducted\nPostponed {postponed}"
}
