// Each worker's totals for the year so far.
import ./deductions { Account, Line }
import ./money { Cents, Total, max_total }

// Each list of amounts has a row for each worker, and there's an account for each deduction.
pub data Totals {
  gross: List<Total>,
  taxable_pay: List<Total>,
  take_home: List<Total>,
  accounts: List<Account>,
}
  where taxable_pay.size == gross.size,
    take_home.size == gross.size,
    every account in accounts { account.paid.size == gross.size }

// What one worker has paid for a deduction this year, and still owes.
pub spec data Balance { paid: Int, owed: Int }

// One worker's totals, with an account for each deduction.
pub spec data Year { gross: Int, taxable_pay: Int, take_home: Int, accounts: List<Balance> }

// The totals of a worker who starts at zero.
pub spec fn blank_year(deductions: Int) -> Year {
  accounts = range_list(0, deductions).map(_ => Balance { paid: 0, owed: 0 })
  Year { gross: 0, taxable_pay: 0, take_home: 0, accounts }
}

// In the order in which they're written.
pub spec fn Year.amounts(self, has_taxable_pay: Bool) -> [Int] {
  [@gross]
    + (if has_taxable_pay { [@taxable_pay] } else { [] })
    + [@take_home]
    + @accounts.flat_map(account => [account.paid, account.owed])
}

pub spec fn Totals.year(self, row: Int) -> Year {
  require 0 <= row < @gross.size

  Year {
    gross: @gross[row],
    taxable_pay: @taxable_pay[row],
    take_home: @take_home[row],
    accounts: @accounts.map(account => Balance {
      paid: account.paid[row],
      owed: account.owed[row],
    }),
  }
}

// None is too large to be read from a file.
pub spec fn Totals.are_within_limits(self) -> Bool {
  every row in 0..@gross.size {
    @gross[row] <= max_total
      and @taxable_pay[row] <= max_total
      and @take_home[row] <= max_total
      and every account in @accounts {
        account.paid[row] <= max_total and account.owed[row] <= max_total
      }
  }
}

pub fn Totals.has_no_pay_or_debt(self, row: Size) -> Bool {
  require row < @gross.size
  claim never panics

  @gross[row] == 0 and @accounts.all(account => account.owed[row] == 0)
}

pub spec fn has_added(after: [Total], before: [Total], today: [Cents]) -> Bool {
  after.size == before.size == today.size
    and every row in 0..before.size { after[row] == before[row] + today[row] }
}

// What the line took now counts as paid, and what it postponed is what's owed.
pub spec fn has_posted(after: Account, before: Account, line: Line) -> Bool {
  has_added(after.paid, before.paid, line.taken) and after.owed == line.postponed
}

pub simd fn plus(before: [Total], today: [Cents]) -> List<Total> {
  require today.size == before.size
  proved require every total in before { total <= max_total }
  claim never panics
  claim has_added(result, before, today)

  var after = copy before
  for row, amount in today { after[row] += amount }
  after
}

pub fn post(account: Account, line: Line) -> Account {
  require line.taken.size == account.paid.size
  proved require every paid in account.paid { paid <= max_total }
  claim never panics
  claim has_posted(result, account, line)

  Account { paid: plus(account.paid, line.taken), owed: line.postponed }
}

// Every yearly total goes back to zero, but what's owed is still owed.
pub fn Totals.for_new_year(self) -> Totals {
  claim never panics
  claim result.gross.size == @gross.size and result.accounts.size == @accounts.size
  claim every row in 0..@gross.size {
    result.gross[row] == 0 and result.taxable_pay[row] == 0 and result.take_home[row] == 0
  }

  claim every at, account in result.accounts {
    account.owed == @accounts[at].owed and every paid in account.paid { paid == 0 }
  }

  zeros: List<Total> = List.filled(@gross.size, 0)
  accounts = @accounts.map(account => Account { paid: zeros, owed: account.owed })
  Totals { gross: zeros, taxable_pay: zeros, take_home: zeros, accounts }
}
