// Reads and writes the yearly totals. What one payday writes, the next one reads.
import ./cells { Cells }
import ./columns
import ./deductions { Account }
import ./id_index { IdIndex, not_found }
import ./ids { Ids }
import ./input { Flawed, Mistake, parse_total }
import ./money { Total }
import ./packed { Load, Shape, Table }
import ./places { Place, Row, batch_size, place_of }
import ./row_writer { Column, RowWriter }
import ./rows { Rows }
import ./source { Source }
import ./totals { Totals }

// The columns after the worker's id. The other functions here follow this order.
fn amount_names(deduction_names: [Text]) -> List<Text> {
  var names: List<Text> = [columns.gross, columns.take_home]
  for name in deduction_names { names.append([name, columns.owed(name)]) }
  names
}

fn from_columns(take amounts: List<List<Total>>) -> Totals {
  var accounts = List<Account>()
  for at in 2..amounts.size by 2 {
    accounts.push(Account { paid: amounts[at].take(), owed: amounts[at + 1].take() })
  }

  Totals { gross: amounts[0].take(), take_home: amounts[1].take(), accounts }
}

// What may be missing from the file, and so start at zero. Nothing may unless the user says so,
// since starting at zero by mistake would let a deduction pass its ceiling.
pub data MayBeNew { workers: Bool = false, deductions: Bool = false }

// `amounts` says where each of `amount_names` is. A new deduction has neither of its two columns.
data Layout { width: Size, worker: Size, amounts: List<Size?> }

fn Layout.of(file: Rows, deduction_names: [Text], may_be_new: MayBeNew) -> Layout {
  var amounts: List<Size?> = [file.column(columns.gross), file.column(columns.take_home)]
  for name in deduction_names {
    pair = [name, columns.owed(name)]
    is_new = may_be_new.deductions and pair.all(column => file.find_column(column) is none)
    for column in pair {
      amounts.push(if is_new { none } else { file.column(column) })
    }
  }

  Layout { width: file.width(), worker: file.worker_column, amounts }
}

// `paid` has each worker's totals at the place that they have on the roster. `unpaid` has those
// that are just carried forward, in the file's order.
pub type Ledger {
  paid: Table,
  unpaid: Table,
  pub readonly unpaid_ids: List<Ids> = [],
  pub readonly new_workers: Size,
}

// Some of the file's rows, and each one's place on the roster.
data Listed { workers: Ids, on_roster: List<Place>, amounts: Load }

// The cells of this many rows stay in the fastest cache while each of their columns is read.
const rows_at_once = 64

// `index` is that of the `roster`.
pub fn read(
  file: Source,
  deduction_names: [Text],
  roster: [Ids],
  index: IdIndex,
  may_be_new: MayBeNew,
) -> Ledger {
  known = amount_names(deduction_names)
  layout = file.layout(header => Layout.of(Rows.open(header, known), deduction_names, may_be_new))
  shape = likely_shape(file.sample(layout.width), layout)
  empty = Ledger {
    paid: Table(shape, roster.size),
    unpaid: Table(shape, 0),
    new_workers: roster.sum(batch => Int(batch.count())),
  }

  ledger = file.fold(
    layout.width,
    empty,
    piece => read_piece(piece, layout, shape, roster, index),
    (edit all, take more) => {
      for batch in more { all.add(batch) }
    },
  )

  _ = IdIndex.of(ledger.unpaid_ids)  // This fails if one of them is listed twice.
  if not may_be_new.workers and ledger.first_new_worker(roster) is some(id) {
    fail Mistake { message: "there's no row for \"{id}\". If they're new, pass --new-workers" }
  }

  ledger
}

fn likely_shape(sample: [Cells], layout: Layout) -> Shape {
  var largest: List<Total> = List.filled(layout.amounts.size, 0)
  for piece in sample {
    var amounts = List.filled(piece.rows(), 0)
    for at, found in layout.amounts {
      piece.read_amounts(found else continue, 0, edit amounts)
      largest[at] = max(largest[at], amounts.max() else 0)
    }
  }

  Shape(largest)
}

fn read_piece(
  piece: Cells,
  layout: Layout,
  shape: Shape,
  roster: [Ids],
  index: IdIndex,
) -> List<Listed> {
  var listed = List<Listed>(), scratch = [0; rows_at_once]
  for first in 0..piece.rows() by rows_at_once {
    edit amounts = scratch.first_items(piece.rows() - first)
    var load = Load(shape, amounts.size)
    for at, found in layout.amounts {
      invariant load.rows == amounts.size and every row in 0..load.rows {
        every later in at..shape.columns() { load.number(shape, row, later) == 0 }
      }

      piece.read_amounts(found else continue, first, edit amounts)
      if not load.add_column(shape, at, amounts) { fail Flawed {} }
    }

    workers = piece.ids(layout.worker, first, amounts.size)
    on_roster = index.find(roster, workers)
    listed.push(Listed { workers, on_roster, amounts: load })
  }

  listed
}

fn Ledger.add(edit self, rows: Listed) {
  @paid.put(rows.amounts, rows.on_roster, not_found)
  var carried = List.filled(rows.on_roster.size, not_found)
  for row, place in rows.on_roster {
    if place == not_found {
      carried[row] = @add_unpaid(rows.workers, row)
    } else {
      @new_workers -= 1
    }
  }

  @unpaid.put(rows.amounts, carried, not_found)
}

fn Ledger.add_unpaid(edit self, workers: Ids, row: Size) -> Place {
  if @unpaid_ids.is_empty() or @unpaid_ids[@unpaid_ids.size - 1].count() == batch_size {
    @unpaid_ids.push(Ids(capacity: batch_size))
    @unpaid.add_batch()
  }

  batch = @unpaid_ids.size - 1
  @unpaid_ids[batch].push_from(workers, row)
  place_of(batch, @unpaid_ids[batch].count() - 1)
}

fn Ledger.first_new_worker(self, roster: [Ids]) -> Text? {
  if @new_workers == 0 { return none }
  for number, batch in roster {
    for row in 0..batch.count() {
      if not @paid.is_filled(place_of(number, row)) { return batch.text(row) }
    }
  }

  panic("the new workers are on the roster")
}

// The totals of these rows of one of the roster's batches. The rows rise.
pub fn Ledger.of_paid(self, batch: Size, wanted: [Row]) -> Totals {
  from_columns(@paid.columns(batch, wanted))
}

pub fn Ledger.of_unpaid(self, batch: Size) -> Totals {
  from_columns(@unpaid.columns(batch, places.first_rows(@unpaid_ids[batch].count())))
}

// Fails with the file's first mistake, if it has one.
pub fn check(text: Str, deduction_names: [Text], may_be_new: MayBeNew) {
  var file = Rows.open(text, amount_names(deduction_names))
  amount_columns = Layout.of(file, deduction_names, may_be_new).amounts.filter_map(column => column)
  while file.next() {
    for column in amount_columns {
      if parse_total(file.cell(column)) is none {
        fail file.unexpected(column, "0.00 to 999999999999999.99")
      }
    }
  }
}

pub fn write_header(edit out: RowWriter, deduction_names: [Text]) {
  out.add_header([Text(columns.worker)] + amount_names(deduction_names))
}

pub fn write(edit out: RowWriter, workers: Ids, year: Totals) {
  require workers.count() == year.gross.size

  var amounts: List<Column> = [:totals(year.gross), :totals(year.take_home)]
  for account in year.accounts {
    amounts.append([:totals(account.paid), :totals(account.owed)])
  }

  out.add_rows(workers, amounts)
}
