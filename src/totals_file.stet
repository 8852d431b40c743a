// Reads and writes the yearly totals. What one payday writes, the next one reads.
import ./columns
import ./deductions { Account }
import ./ids { Ids }
import ./input { Mistake, Money, WrittenTotal }
import ./money { Total }
import ./roster { Roster }
import ./row_writer { RowWriter }
import ./rows { Rows }
import ./totals { Totals }

// The columns after the worker's id. The other functions here follow this order.
fn amount_names(deduction_names: [Text]) -> List<Text> {
  var names: List<Text> = [columns.gross, columns.take_home]
  for name in deduction_names { names.append([name, columns.owed(name)]) }
  names
}

fn from_columns(amounts: [List<Total>]) -> Totals {
  var accounts = List<Account>()
  for at in 2..amounts.size by 2 {
    accounts.push(Account { paid: amounts[at], owed: amounts[at + 1] })
  }

  Totals { gross: amounts[0], take_home: amounts[1], accounts }
}

// What may be missing from the file, and so start at zero. Nothing may unless the user says so,
// since starting at zero by mistake would let a deduction pass its ceiling.
pub data MayBeNew { workers: Bool = false, deductions: Bool = false }

pub data Loaded { so_far: Totals, new_workers: Size }

// Where each of `amount_names` is in the file. A new deduction has neither of its two columns.
fn find_columns(file: Rows, deduction_names: [Text], may_be_new: Bool) -> List<Size?> {
  var positions: List<Size?> = [file.column(columns.gross), file.column(columns.take_home)]
  for name in deduction_names {
    pair = [name, columns.owed(name)]
    is_new = may_be_new and pair.all(column => file.find_column(column) is none)
    for column in pair {
      positions.push(if is_new { none } else { file.column(column) })
    }
  }

  positions
}

// Each worker's totals go in the row that the roster has for them. Workers who aren't being paid
// today are added to it, so that their totals are carried forward.
pub fn read(
  text: Str,
  deduction_names: [Text],
  edit workers: Roster,
  may_be_new: MayBeNew = MayBeNew {},
) -> Loaded {
  var file = Rows.open(text, amount_names(deduction_names))
  positions = find_columns(file, deduction_names, may_be_new.deductions)

  var is_listed = List.filled(workers.count(), false)
  var amounts: List<List<Total>> = List.filled(positions.size, List.filled(workers.count(), 0))
  while file.next() {
    row = workers.add(file.worker())
    if row == is_listed.size {
      is_listed.push(false)
      for edit column in amounts { column.push(0) }
    }

    if is_listed[row] { fail file.repeated_worker() }
    is_listed[row] = true
    for at, found in positions {
      position = found else continue
      amounts[at][row] = parse_total(file.cell(position))
        else fail file.unexpected(position, "0.00 to 999999999999999.99")
    }
  }

  if not may_be_new.workers and is_listed.find(false) is some(row) {
    id = workers.ids()[row]
    fail Mistake { message: "there's no row for \"{id}\". If they're new, pass --new-workers" }
  }

  Loaded { so_far: from_columns(amounts), new_workers: is_listed.count(listed => not listed) }
}

fn parse_total(cell: Str) -> Total? {
  total = try WrittenTotal.of(try Money.read(cell))
  total.units
}

pub fn write_header(edit out: RowWriter, deduction_names: [Text]) {
  out.add_header([Text(columns.worker)] + amount_names(deduction_names))
}

pub fn write(edit out: RowWriter, workers: Ids, year: Totals) {
  require workers.count() == year.gross.size

  var amounts: List<[Total]> = [year.gross, year.take_home]
  for account in year.accounts { amounts.append([account.paid, account.owed]) }
  out.add_rows(workers, amounts, cents => cents)
}
