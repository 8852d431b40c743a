// All that was read about the workers, handed out in batches whose columns fit in a core's cache.
import ./deductions { Account }
import ./ids { Ids }
import ./payday { Timesheet }
import ./totals { Totals }

const batch_size = 1024

pub data Workforce { ids: List<Text>, sheet: Timesheet, so_far: Totals }

// The totals are those of the same workers. For workers who aren't paid, the timesheet is empty.
pub data Batch { ids: Ids, sheet: Timesheet, so_far: Totals }

pub fn Workforce.paid_batches(self) -> Int { @sheet.hours.size.ceil_div(batch_size) }

pub fn Workforce.unpaid_batches(self) -> Int {
  (@ids.size - @sheet.hours.size).ceil_div(batch_size)
}

pub fn Workforce.paid(self, number: Int) -> Batch {
  size = min(batch_size, @sheet.hours.size - number * batch_size)
  @some_paid(number, List.filled_by(size, row => u16(row)))
}

// Just these rows of a batch.
pub fn Workforce.some_paid(self, number: Int, rows: [u16]) -> Batch {
  places = rows.map(row => number * batch_size + row)
  @batch(places, places)
}

pub fn Workforce.unpaid(self, number: Int) -> Batch {
  first = @sheet.hours.size + number * batch_size
  @batch(List.filled_by(min(batch_size, @ids.size - first), row => first + row), [])
}

fn pick<T: Copy>(column: [T], places: [Int]) -> List<T> { places.map(place => column[place]) }

fn Workforce.batch(self, places: [Int], paid: [Int]) -> Batch {
  Batch {
    ids: Ids.of(pick(@ids, places)),
    sheet: Timesheet {
      hours: pick(@sheet.hours, paid),
      rates: pick(@sheet.rates, paid),
      choices: @sheet.choices.map(column => pick(column, paid)),
    },
    so_far: Totals {
      gross: pick(@so_far.gross, places),
      take_home: pick(@so_far.take_home, places),
      accounts: @so_far.accounts.map(account => Account {
        paid: pick(account.paid, places),
        owed: pick(account.owed, places),
      }),
    },
  }
}
