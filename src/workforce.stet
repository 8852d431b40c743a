// All that was read about the workers, unpacked a batch at a time.
import ./ids { Ids }
import ./payday { Timesheet }
import ./places { Row }
import ./timesheet_file { Roster }
import ./totals { Totals }
import ./totals_file { Ledger }

pub data Workforce { roster: Roster, ledger: Ledger, is_new_year: Bool }

// The totals are those of the same workers. For workers who aren't paid, the timesheet is empty.
pub data Batch { ids: Ids, sheet: Timesheet, so_far: Totals }

pub fn Workforce.paid_batches(self) -> Int { @roster.ids.size }

pub fn Workforce.unpaid_batches(self) -> Int { @ledger.unpaid_ids.size }

pub fn Workforce.paid(self, number: Size) -> Batch {
  @batch(number, places.first_rows(@roster.ids[number].count()), @roster.ids[number])
}

// Just these rows of a batch, which rise.
pub fn Workforce.some_paid(self, number: Size, rows: [Row]) -> Batch {
  var chosen = Ids(capacity: rows.size)
  for row in rows { chosen.push_from(@roster.ids[number], row) }
  @batch(number, rows, chosen)
}

fn Workforce.batch(self, number: Size, rows: [Row], take chosen: Ids) -> Batch {
  so_far = @this_year(@ledger.of_paid(number, rows))
  Batch { ids: chosen, sheet: @roster.timesheet(number, rows), so_far }
}

pub fn Workforce.unpaid(self, number: Size) -> Batch {
  so_far = @this_year(@ledger.of_unpaid(number))
  sheet = Timesheet { hours: [], rates: [], choices: so_far.accounts.map(_ => []) }
  Batch { ids: @ledger.unpaid_ids[number], sheet, so_far }
}

fn Workforce.this_year(self, take listed: Totals) -> Totals {
  if @is_new_year { listed.for_new_year() } else { listed }
}
