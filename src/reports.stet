// Writes a payday's slips and its postponed deductions as CSV, and a summary of them.
import ./columns
import ./input { Money }
import ./money { Cents }
import ./payday { Slips, Timesheet }
import ./row_writer { RowWriter }

// Here and below, `ids` may go on past the workers who were paid.
pub fn slips_csv(ids: [Text], deduction_names: [Text], sheet: Timesheet, slips: Slips) -> List<u8> {
  leading: List<Text> = [
    columns.worker,
    columns.hours,
    columns.rate,
    columns.base_pay,
    columns.overtime_premium,
    columns.gross,
  ]
  var out = RowWriter(leading + deduction_names + [columns.take_home])
  for row, take_home in slips.take_home {
    out.add_text(ids[row])
    out.add_amount(sheet.hours[row])
    out.add_amount(sheet.rates[row])
    out.add_amount(slips.earnings.base_pay[row])
    out.add_amount(slips.earnings.overtime_premium[row])
    out.add_amount(slips.earnings.gross[row])
    for line in slips.lines { out.add_amount(line.taken[row]) }
    out.add_amount(take_home)
    out.end_row()
  }

  out.finish()
}

pub fn postponed_csv(ids: [Text], deduction_names: [Text], slips: Slips) -> List<u8> {
  var out = RowWriter([columns.worker, "deduction", "due", "taken", "postponed"])
  for row in 0..slips.take_home.size {
    for at, line in slips.lines {
      if line.postponed[row] == 0 { continue }
      out.add_text(ids[row])
      out.add_text(deduction_names[at])
      out.add_amount(line.taken[row] + line.postponed[row])
      out.add_amount(line.taken[row])
      out.add_amount(line.postponed[row])
      out.end_row()
    }
  }

  out.finish()
}

fn sum(amounts: [Cents]) -> Int { amounts.sum(amount => Int(amount)) }

fn for_people(cents: Int) -> Text { Money.units(cents).text().with_commas() }

pub fn summary(slips: Slips) -> Text {
  gross = for_people(sum(slips.earnings.gross))
  take_home = for_people(sum(slips.take_home))
  deducted = for_people(slips.lines.sum(line => sum(line.taken)))
  postponed = slips.lines.sum(line => line.postponed.count(amount => amount > 0))
  workers = slips.take_home.size.with_noun("worker", "workers")
  "Paid {workers}: {gross} gross = {take_home} take-home + {deducted} deducted\n"
    + "Postponed {postponed.with_noun("deduction", "deductions")}"
}
