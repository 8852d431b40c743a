// Writes totals.csv, which totals_file.stet reads on the next payday.
import ./columns
import ./ids { Ids }
import ./row_writer { Column, RowWriter, line }
import ./totals { Totals, Year }

pub fn write_header(edit out: RowWriter, deduction_names: [Text], has_taxable_pay: Bool) {
  out.add_header([Text(columns.worker)] + columns.of_totals(deduction_names, has_taxable_pay))
}

pub fn write(edit out: RowWriter, workers: Ids, updated: Totals, has_taxable_pay: Bool) {
  require workers.count() == updated.gross.size
  claim never panics except [row_writer.room_for_rows]
  claim out.output()
    == (old out).output() + range_list(0, updated.gross.size)
      .flat_map(row => line(workers.cell(row), updated.year(row).amounts(has_taxable_pay)))

  var amounts: List<Column> = [:totals(updated.gross)]
  if has_taxable_pay { amounts.push(:totals(updated.taxable_pay)) }
  amounts.push(:totals(updated.take_home))
  for at, account in updated.accounts {
    invariant amounts.size > 0
      and every column in amounts { column.amounts().size == updated.gross.size }
    invariant every row in 0..updated.gross.size {
      row_writer.amounts_in(amounts, row)
        == Year { ..updated.year(row), accounts: updated.year(row).accounts[..at] }.amounts(
          has_taxable_pay
        )
    }

    amounts.push(:totals(account.paid))
    amounts.push(:totals(account.owed))
  }

  out.add_rows(workers, amounts)
  prove every row in 0..updated.gross.size {
    row_writer.amounts_in(amounts, row) == updated.year(row).amounts(has_taxable_pay)
  }

  prove every count in 0..=updated.gross.size {
    row_writer.lines(workers, amounts, count) == range_list(0, count)
      .flat_map(row => line(workers.cell(row), updated.year(row).amounts(has_taxable_pay)))
  }
}
