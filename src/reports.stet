// Writes a payday's slips and its postponed deductions as CSV, and a summary of them.
import csv
import ./columns
import ./input { Money }
import ./money { Cents }
import ./payday { Slips, Timesheet }

// Here and below, `ids` may go on past the workers who were paid.
pub fn slips_csv(ids: [Text], deduction_names: [Text], sheet: Timesheet, slips: Slips) -> Text {
  var out = csv.Writer.for_programs(',', line_ending: :lf)
  leading: List<Text> = [
    columns.worker,
    columns.hours,
    columns.rate,
    columns.base_pay,
    columns.overtime_premium,
    columns.gross,
  ]
  out.write_row(leading + deduction_names + [columns.take_home])
  for row, take_home in slips.take_home {
    out.write_cell(ids[row])
    out.write_cell(Money.units(sheet.hours[row]).text())
    out.write_cell(Money.units(sheet.rates[row]).text())
    out.write_cell(Money.units(slips.earnings.base_pay[row]).text())
    out.write_cell(Money.units(slips.earnings.overtime_premium[row]).text())
    out.write_cell(Money.units(slips.earnings.gross[row]).text())
    for line in slips.lines { out.write_cell(Money.units(line.taken[row]).text()) }
    out.write_cell(Money.units(take_home).text())
    out.end_row()
  }

  out.take_text()
}

pub fn postponed_csv(ids: [Text], deduction_names: [Text], slips: Slips) -> Text {
  var out = csv.Writer.for_programs(',', line_ending: :lf)
  out.write_row([columns.worker, "deduction", "due", "taken", "postponed"])
  for row in 0..slips.take_home.size {
    for at, line in slips.lines {
      if line.postponed[row] == 0 { continue }
      out.write_cell(ids[row])
      out.write_cell(deduction_names[at])
      out.write_cell(Money.units(line.taken[row] + line.postponed[row]).text())
      out.write_cell(Money.units(line.taken[row]).text())
      out.write_cell(Money.units(line.postponed[row]).text())
      out.end_row()
    }
  }

  out.take_text()
}

fn sum(amounts: [Cents]) -> Int { amounts.sum(amount => Int(amount)) }

fn for_people(cents: Int) -> Text { Money.units(cents).text().with_commas() }

pub fn summary(slips: Slips) -> Text {
  gross = for_people(sum(slips.earnings.gross))
  take_home = for_people(sum(slips.take_home))
  deducted = for_people(slips.lines.sum(line => sum(line.taken)))
  postponed = slips.lines.sum(line => line.postponed.count(amount => amount > 0))
  workers = slips.take_home.size.with_noun("worker", "workers")
  "Paid {workers}: {gross} gross = {take_home} take-home + {deducted} deducted\n"
    + "Postponed {postponed.with_noun("deduction", "deductions")}"
}
