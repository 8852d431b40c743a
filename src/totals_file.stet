// Reads the yearly totals, which totals_report.stet wrote on the payday before.
import ./cells { Cells }
import ./columns
import ./id_index { IdIndex, are_distinct }
import ./ids { Ids }
import ./input { Flawed, amount_in, parse_total }
import ./ledger { Ledger, Listed, Record, is_all_right, is_right, is_roster, records_of }
import ./money { Total, max_total }
import ./packed { Load, Shape }
import ./rows { Rows }
import ./source { Source }
import ./starting { MayStart }
import ./stored_totals {
  gross_slot, owed_slot, paid_slot, slot_count, take_home_slot, taxable_pay_slot,
}
import ./totals { Balance, Year }

// What may be missing from the file, and so start at zero. Nothing may unless the user says so,
// since starting at zero by mistake would let a deduction pass its ceiling.
pub data MayBeNew { workers: MayStart = :nobody, deductions: Bool = false }

// Where each column is in the file. Taxable pay has none unless it's reported, and then takes no
// room and no time to read.
data Layout {
  width: Size,
  worker: Size,
  gross: Size,
  taxable_pay: Size?,
  take_home: Size,
  accounts: List<AccountColumns>,
}

// A new deduction has neither.
data AccountColumns { paid: Size?, owed: Size? }

// If taxable pay is needed and the file lacks it, it starts at the gross pay.
fn Layout.of(
  file: Rows,
  deduction_names: [Text],
  may_be_new: MayBeNew,
  needs_taxable_pay: Bool,
) -> Layout {
  claim if succeeds {
    result.worker == file.worker_column
      and file.names().find(columns.gross) == result.gross
      and result.taxable_pay
        == (file.names().find(columns.taxable_pay)
          else if needs_taxable_pay { some(result.gross) } else { none })
      and file.names().find(columns.take_home) == result.take_home
      and result.accounts.size == deduction_names.size
      and every at, name in deduction_names {
        result.accounts[at].paid == file.names().find(name)
          and result.accounts[at].owed == file.names().find(columns.owed(name))
      }
  }

  claim if succeeds and not may_be_new.deductions {
    every account in result.accounts { account.paid is not none and account.owed is not none }
  }

  gross = file.column(columns.gross)
  var taxable_pay = file.find_column(columns.taxable_pay)
  if taxable_pay is none and needs_taxable_pay { taxable_pay = gross }
  take_home = file.column(columns.take_home)
  var accounts = List<AccountColumns>()
  for name in deduction_names {
    owed = columns.owed(name)
    if may_be_new.deductions and file.find_column(name) is none and file.find_column(owed) is none {
      accounts.push(AccountColumns { paid: none, owed: none })
    } else {
      accounts.push(AccountColumns { paid: file.column(name), owed: file.column(owed) })
    }
  }

  Layout {
    width: file.width(),
    worker: file.worker_column,
    gross,
    taxable_pay,
    take_home,
    accounts,
  }
}

// The column that each of a stored row's slots is read from.
fn Layout.by_slot(self) -> List<Size?> {
  claim result.size == slot_count(@accounts.size)
  claim result[gross_slot] == @gross
    and result[taxable_pay_slot] == @taxable_pay
    and result[take_home_slot] == @take_home
  claim every at, account in @accounts {
    result[paid_slot(at)] == account.paid and result[owed_slot(at)] == account.owed
  }

  var found: List<Size?> = [@gross, @taxable_pay, @take_home]
  for account in @accounts { found.append([account.paid, account.owed]) }
  found
}

spec fn record_in(piece: Cells, layout: Layout, row: Int) -> Record {
  Record {
    id: piece.cell(row, layout.worker),
    totals: Year {
      gross: amount_under(piece, layout.gross, row),
      taxable_pay: amount_under(piece, layout.taxable_pay, row),
      take_home: amount_under(piece, layout.take_home, row),
      accounts: layout.accounts.map(account => Balance {
        paid: amount_under(piece, account.paid, row),
        owed: amount_under(piece, account.owed, row),
      }),
    },
  }
}

// A column that isn't in the file has zeros.
spec fn amount_under(piece: Cells, column: Size?, row: Int) -> Int {
  if column is some(at) { amount_in(piece.cell(row, at)) else -1 } else { 0 }
}

// The cells of this many rows stay in the fastest cache while each of their columns is read.
const rows_at_once = 64

// `index` is that of the `roster`.
pub fn read(
  file: Source,
  deduction_names: [Text],
  roster: [Ids],
  index: IdIndex,
  may_be_new: MayBeNew,
  needs_taxable_pay: Bool,
) -> Ledger {
  proved require index.is_of(roster) and is_roster(roster)
  claim if succeeds {
    result.is_usable()
      and result.paid.batches() == roster.size
      and result.deductions() == deduction_names.size
      and result.has_the_paid(roster)
      and result.has_the_absent(roster)
      and are_distinct(result.absent_ids)
  }

  claim if succeeds { may_be_new.workers.is_obeyed(result, roster) }

  known = columns.of_totals(deduction_names, has_taxable_pay: true)
  layout = file.layout(
    header => Layout.of(Rows.open(header, known), deduction_names, may_be_new, needs_taxable_pay)
  )
  shape = likely_shape(file.sample(layout.width), layout.by_slot())
  ledger = read_rows(file, layout, shape, roster, index)
  proof is_all_right(ledger, shape, roster)
  absent_index = IdIndex.of(ledger.absent_ids)  // This fails if one of them is listed twice.
  may_be_new.workers.check(ledger, roster, index, absent_index)
  ledger
}

fn read_rows(file: Source, layout: Layout, shape: Shape, roster: [Ids], index: IdIndex) -> Ledger {
  proved require shape.columns() == slot_count(layout.accounts.size)
    and index.is_of(roster)
    and is_roster(roster)
  claim if succeeds { is_right(result, shape, roster) }

  for_proofs: ProofOnly<List<Ids>> = proof_only(roster)
  file.fold(
    layout.width,
    Ledger(shape, roster, has_taxable_pay: layout.taxable_pay is not none),
    piece => read_piece(piece, layout, shape, roster, index),
    (edit all, take more) => all.add_all(more, for_proofs),
  )
}

fn likely_shape(sample: [Cells], by_slot: [Size?]) -> Shape {
  claim if succeeds { result.columns() == by_slot.size }

  var largest: List<Total> = List.filled(by_slot.size, 0)
  for piece in sample {
    var amounts = List.filled(piece.rows(), 0)
    for at, found in by_slot {
      piece.read_amounts(found else continue, 0, edit amounts)
      largest[at] = max(largest[at], amounts.max() else 0)
    }
  }

  Shape(largest)
}

fn read_piece(
  piece: Cells,
  layout: Layout,
  shape: Shape,
  roster: [Ids],
  index: IdIndex,
) -> List<Listed> {
  proved require shape.columns() == slot_count(layout.accounts.size) and index.is_of(roster)
  claim if succeeds {
    every rows in result { rows.is_sound(shape, roster) }
  }

  // Every row is listed, once and in order.
  claim if succeeds {
    records_of(result).size == piece.rows()
      and every row, record in records_of(result) { record == record_in(piece, layout, row) }
  }

  by_slot = layout.by_slot()
  var listed = List<Listed>(), scratch = [0; rows_at_once]
  for group in 0..piece.rows().ceil_div(rows_at_once) {
    invariant records_of(listed).size == min(group * rows_at_once, piece.rows())

    first = group * rows_at_once
    count = min(rows_at_once, piece.rows() - first)
    amounts = read_load(piece, by_slot, shape, first, edit scratch[..count])
    workers = piece.ids(layout.worker, first, count)
    on_roster = index.find(roster, workers)
    rows = Listed {
      workers,
      on_roster,
      amounts,
      records: proof_only(records_in(piece, layout, first, count)),
    }

    prove rows.is_sound(shape, roster)
    listed.push(rows)
  }

  listed
}

spec fn records_in(piece: Cells, layout: Layout, first: Int, count: Int) -> [Record] {
  claim result.size == max(count, 0)
  claim every row, record in result { record == record_in(piece, layout, first + row) }

  range_list(0, count).map(row => record_in(piece, layout, first + row))
}

// Reads as many rows as `scratch` has room for.
inline fn read_load(
  piece: Cells,
  by_slot: [Size?],
  shape: Shape,
  first: Size,
  edit scratch: [Int],
) -> Load {
  proved require shape.columns() == by_slot.size
  claim if succeeds {
    result.rows == scratch.size and every row in 0..result.rows {
      every at, column in by_slot {
        result.number(shape, row, at) == amount_under(piece, column, first + row) <= max_total
      }
    }
  }

  var load = Load(shape, scratch.size)
  for next, found in by_slot {
    invariant load.rows == scratch.size and every row in 0..load.rows {
      every at, column in by_slot {
        load.number(shape, row, at)
            == if at < next { amount_under(piece, column, first + row) } else { 0 }
          and load.number(shape, row, at) <= max_total
      }
    }

    piece.read_amounts(found else continue, first, edit scratch)
    if not load.add_column(shape, next, scratch) { fail Flawed {} }
  }

  load
}

// Fails with the file's first mistake, if it has one.
pub fn check(text: Str, deduction_names: [Text], may_be_new: MayBeNew) {
  var file = Rows.open(text, columns.of_totals(deduction_names, has_taxable_pay: true))
  layout = Layout.of(file, deduction_names, may_be_new, needs_taxable_pay: false)
  amount_columns = layout.by_slot().filter_map(column => column)
  while file.next() {
    for column in amount_columns {
      if parse_total(file.cell(column)) is none {
        fail file.unexpected(column, "0.00 to 999999999999999.99")
      }
    }
  }
}
