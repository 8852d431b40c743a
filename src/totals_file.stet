// Reads and writes the yearly totals. What one payday writes, the next one reads.
import ./cells { Cells, unusual }
import ./columns
import ./deductions { Account }
import ./id_index { IdIndex, not_found }
import ./ids { Ids }
import ./input { Flawed, Mistake, Money, WrittenTotal }
import ./money { Total }
import ./packed { Packed }
import ./places { Place, Row, batch_size, place_of }
import ./row_writer { Column, RowWriter }
import ./rows { Rows }
import ./source { Source }
import ./totals { Totals }

// The columns after the worker's id. The other functions here follow this order.
fn amount_names(deduction_names: [Text]) -> List<Text> {
  var names: List<Text> = [columns.gross, columns.take_home]
  for name in deduction_names { names.append([name, columns.owed(name)]) }
  names
}

fn from_columns(take amounts: List<List<Total>>) -> Totals {
  var accounts = List<Account>()
  for at in 2..amounts.size by 2 {
    accounts.push(Account { paid: amounts[at].take(), owed: amounts[at + 1].take() })
  }

  Totals { gross: amounts[0].take(), take_home: amounts[1].take(), accounts }
}

// What may be missing from the file, and so start at zero. Nothing may unless the user says so,
// since starting at zero by mistake would let a deduction pass its ceiling.
pub data MayBeNew { workers: Bool = false, deductions: Bool = false }

// `amounts` says where each of `amount_names` is. A new deduction has neither of its two columns.
data Layout { width: Size, worker: Size, amounts: List<Size?> }

fn Layout.of(file: Rows, deduction_names: [Text], may_be_new: MayBeNew) -> Layout {
  var amounts: List<Size?> = [file.column(columns.gross), file.column(columns.take_home)]
  for name in deduction_names {
    pair = [name, columns.owed(name)]
    is_new = may_be_new.deductions and pair.all(column => file.find_column(column) is none)
    for column in pair {
      amounts.push(if is_new { none } else { file.column(column) })
    }
  }

  Layout { width: file.width(), worker: file.worker_column, amounts }
}

// The first batch of a ledger is one row of zeros, for every worker who has no row in the file.
const unlisted: Place = 0

// The totals, in the file's order. `paid_rows` says where each worker's are, by the worker's place
// on the roster, and `unpaid_rows` does the same for those whose totals are just carried forward.
pub type Ledger {
  layout: Layout,
  batches: List<Packed>,
  paid_rows: List<Place>,
  pub readonly unpaid: List<Ids> = [],
  unpaid_rows: List<Place> = [],
  pub readonly new_workers: Size,
}

// A batch of the file's rows, and each one's place on the roster.
data Listed { workers: Ids, on_roster: List<Place>, amounts: Packed }

// `index` is that of the `roster`.
pub fn read(
  file: Source,
  deduction_names: [Text],
  roster: [Ids],
  index: IdIndex,
  may_be_new: MayBeNew,
) -> Ledger {
  known = amount_names(deduction_names)
  layout = file.layout(header => Layout.of(Rows.open(header, known), deduction_names, may_be_new))
  empty = Ledger {
    layout,
    batches: [Packed.of(List.filled(layout.width, 0), layout.width)],
    paid_rows: List.filled(roster.size * batch_size, unlisted),
    new_workers: roster.sum(batch => Int(batch.count())),
  }

  ledger = file.fold(
    layout.width,
    empty,
    piece => read_piece(piece, layout.worker, roster, index),
    (edit all, take more) => {
      for batch in take more { all.add(batch) }
    },
  )

  _ = IdIndex.of(ledger.unpaid)  // This fails if one of them is listed twice.
  if not may_be_new.workers and ledger.first_new_worker(roster) is some(id) {
    fail Mistake { message: "there's no row for \"{id}\". If they're new, pass --new-workers" }
  }

  ledger
}

fn read_piece(take piece: Cells, worker: Size, roster: [Ids], index: IdIndex) -> List<Listed> {
  for row in 0..piece.rows() { piece.amounts[row * piece.width + worker] = 0 }
  var cell = 0
  while find_unusual(piece.amounts[cell..]) is some(skipped) {
    cell += skipped
    piece.amounts[cell] = parse_total(piece.text(cell)) else fail Flawed {}
  }

  var found = List<Listed>()
  for first in 0..piece.rows() by batch_size {
    size = min(batch_size, piece.rows() - first)
    workers = piece.ids(worker, first, size)
    on_roster = index.find(roster, workers)
    found.push(Listed {
      workers,
      on_roster,
      amounts: Packed.of(piece.amounts_in(first, size), piece.width),
    })
  }

  found
}

simd fn find_unusual(amounts: [Int]) -> Int? {
  for at, amount in amounts {
    if amount == unusual { return at }
  }

  none
}

fn Ledger.add(edit self, take batch: Listed) {
  for place in batch.on_roster { @paid_rows.prefetch(place) }
  for row, place in batch.on_roster {
    here = place_of(@batches.size, row)
    if place == not_found {
      if @unpaid_rows.size % batch_size == 0 { @unpaid.push(Ids(capacity: batch_size)) }
      @unpaid[@unpaid.size - 1].push_from(batch.workers, row)
      @unpaid_rows.push(here)
    } else {
      if @paid_rows[place] != unlisted { fail Flawed {} }
      @paid_rows[place] = here
      @new_workers -= 1
    }
  }

  @batches.push(take batch.amounts)
}

fn Ledger.first_new_worker(self, roster: [Ids]) -> Text? {
  if @new_workers == 0 { return none }
  for number, batch in roster {
    rows = @paid_rows.chunk(number, batch_size)[..batch.count()]
    if rows.find(unlisted) is some(row) { return batch.text(row) }
  }

  panic("the new workers are on the roster")
}

// The totals of these rows of one of the roster's batches.
pub fn Ledger.of_paid(self, batch: Size, wanted: [Row]) -> Totals {
  @totals_at(wanted.map(row => @paid_rows[place_of(batch, row)]))
}

pub fn Ledger.of_unpaid(self, batch: Size) -> Totals {
  @totals_at(@unpaid_rows.chunk_up_to(batch, batch_size))
}

fn Ledger.totals_at(self, wanted: [Place]) -> Totals {
  var found = packed.gather(@batches, wanted, @layout.width)
  from_columns(@layout.amounts.map(column => {
    if column is some(at) { found[at].take() } else { List.filled(wanted.size, Total(0)) }
  }))
}

// Fails with the file's first mistake, if it has one.
pub fn check(text: Str, deduction_names: [Text], may_be_new: MayBeNew) {
  var file = Rows.open(text, amount_names(deduction_names))
  amount_columns = Layout.of(file, deduction_names, may_be_new).amounts.filter_map(column => column)
  while file.next() {
    for column in amount_columns {
      if parse_total(file.cell(column)) is none {
        fail file.unexpected(column, "0.00 to 999999999999999.99")
      }
    }
  }
}

fn parse_total(cell: Str) -> Total? {
  total = try WrittenTotal.of(try Money.read(cell))
  total.units
}

pub fn write_header(edit out: RowWriter, deduction_names: [Text]) {
  out.add_header([Text(columns.worker)] + amount_names(deduction_names))
}

pub fn write(edit out: RowWriter, workers: Ids, year: Totals) {
  require workers.count() == year.gross.size

  var amounts: List<Column> = [:totals(year.gross), :totals(year.take_home)]
  for account in year.accounts {
    amounts.append([:totals(account.paid), :totals(account.owed)])
  }

  out.add_rows(workers, amounts)
}
