// How a worker's totals lie in a row of a packed Table: gross, taxable pay and take-home, and then
// each deduction's paid and owed. Each has a slot, which has nothing to do with the file's columns.
import ./deductions { Account }
import ./id_index { not_found }
import ./money { Total, max_total }
import ./packed { Table }
import ./places { Place, Row, are_rows_of, batch_size }
import ./totals { Balance, Totals, Year }

pub const gross_slot = 0
pub const taxable_pay_slot = 1
pub const take_home_slot = 2
const first_account_slot = 3

// `at` is a deduction's position in the rules.
pub spec fn paid_slot(at: Int) -> Int { first_account_slot + 2 * at }

pub spec fn owed_slot(at: Int) -> Int { paid_slot(at) + 1 }

pub spec fn slot_count(deductions: Int) -> Int { first_account_slot + 2 * deductions }

pub spec fn deductions_in(slots: Int) -> Int { max(slots - first_account_slot, 0) / 2 }

pub spec fn is_slot_count(slots: Int) -> Bool { slots == slot_count(deductions_in(slots)) }

// What a row's amounts mean.
pub spec fn year_in(row: [Int]) -> Year {
  Year {
    gross: row.get(gross_slot) else 0,
    taxable_pay: row.get(taxable_pay_slot) else 0,
    take_home: row.get(take_home_slot) else 0,
    accounts: range_list(0, deductions_in(row.size)).map(at => Balance {
      paid: row.get(paid_slot(at)) else 0,
      owed: row.get(owed_slot(at)) else 0,
    }),
  }
}

pub spec fn is_within_limits(stored: Table) -> Bool {
  every place: Place {
    every slot in 0..stored.shape.columns() { stored.number(place, slot) <= max_total }
  }
}

// The totals of these rows of one batch.
pub fn unpack(stored: Table, batch: Size, wanted: [Row]) -> Totals {
  proved require batch < stored.batches()
    and stored.batches() * batch_size <= not_found
    and are_rows_of(wanted, batch_size)
  proved require is_within_limits(stored) and is_slot_count(stored.shape.columns())
  claim never panics
  claim result.gross.size == wanted.size
    and slot_count(result.accounts.size) == stored.shape.columns()
    and result.are_within_limits()
  claim every at, row in wanted {
    result.year(at) == year_in(stored.row(batch * batch_size + row))
  }

  from_slots(stored.columns(batch, wanted))
}

pub fn from_slots(take slots: List<List<Total>>) -> Totals {
  proved require is_slot_count(slots.size)
  proved require every amounts in slots { amounts.size == slots[gross_slot].size }
  claim never panics
  claim slot_count(result.accounts.size) == slots.size
  claim result.gross == slots[gross_slot]
    and result.taxable_pay == slots[taxable_pay_slot]
    and result.take_home == slots[take_home_slot]
  claim every at, account in result.accounts {
    account.paid == slots[paid_slot(at)] and account.owed == slots[owed_slot(at)]
  }

  var accounts = List<Account>()
  for slot in first_account_slot..slots.size by 2 {
    accounts.push(Account { paid: slots[slot].take(), owed: slots[slot + 1].take() })
  }

  Totals {
    gross: slots[gross_slot].take(),
    taxable_pay: slots[taxable_pay_slot].take(),
    take_home: slots[take_home_slot].take(),
    accounts,
  }
}
