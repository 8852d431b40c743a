// Writes a payday's three files a part at a time.
//
// The files have to be written one after another. Working a batch's slips out again for each file
// is quicker than keeping them all, and takes no memory.
part proofs/reports

import ./clerk
import ./columns
import ./ids { Ids, as_cell }
import ./ledger { Record, is_on }
import ./money { Cents }
import ./payday { Slips }
import ./places { Row, are_rows_of }
import ./row_writer { Cell, Column, RowWriter, line }
import ./rules { Rules }
import ./tally { Tally }
import ./totals
import ./totals_report
import ./workforce { Batch, KeptBatch, Worker, Workforce }

// The stretches of the files that follow their headers. totals.csv has two.
pub spec type Section = slips | paid_totals | absent_totals | postponed

// All that a section should have. Nothing here mentions a batch.
pub spec fn whole(section: Section, workers: Workforce) -> [u8] {
  opaque
  if section is :absent_totals {
    return workers.kept().flat_map(record => kept_line(workers, record))
  }

  workers.roster.entries()
    .flat_map(entry => lines_for(section, workers.firm, workers.worker(entry)))
}

// A worker who was paid last year, or owes anything, has a row in one of the totals' two sections.
// So has everyone else, unless the user asks to drop them.
pub proof fn keeps_their_row(workers: Workforce, record: Record) {
  require workers.ledger.records.has(record)

  spec was_paid = record.totals.gross > 0
  spec owes = any account in record.totals.accounts { account.owed > 0 }
  claim if was_paid or owes or not workers.drops_idle {
    is_on(workers.roster.ids, record.id) or workers.kept().has(record)
  }
}

// Dropping changes no slip, nothing that's postponed, and no totals of anyone on the timesheet.
pub proof fn spares_the_paid(section: Section, dropping: Workforce, keeping: Workforce) {
  require section is not :absent_totals
  require identical(dropping.firm, keeping.firm),
    identical(dropping.roster, keeping.roster),
    identical(dropping.ledger, keeping.ledger),
    dropping.is_new_year == keeping.is_new_year
  claim whole(section, dropping) == whole(section, keeping)
}

spec fn kept_line(workers: Workforce, record: Record) -> [u8] {
  line(record.id, workers.this_year(record.totals).amounts(workers.ledger.has_taxable_pay))
}

spec fn lines_for(section: Section, firm: Rules, worker: Worker) -> [u8] {
  opaque
  match section {
    :slips => line(worker.entry.id, clerk.slip_of(firm, worker).amounts(worker.has_taxable_pay))
    :paid_totals | :absent_totals =>
      line(worker.entry.id, clerk.new_totals(firm, worker).amounts(worker.has_taxable_pay))
    :postponed =>
      range_list(0, firm.deductions.size).flat_map(at => postponed_line(firm, worker, at))
  }
}

spec fn postponed_line(firm: Rules, worker: Worker, at: Int) -> [u8] {
  deduction = firm.deductions.get(at) else return []
  if clerk.postponed(firm, worker, at) == 0 { return [] }
  line(
    worker.entry.id + [','] + as_cell(deduction.name),
    clerk.postponement(firm, worker, at).amounts(),
  )
}

// Handing a part to another core costs a few microseconds, so each has several batches.
const batches_in_a_part = 4

// The batches of a part start with number `first`.
pub type Part =
  | slips_header
  | slips(first: Size)
  | totals_header
  | paid_totals(first: Size)
  | absent_totals(first: Size)
  | postponed_header
  | postponed(first: Size, owing: List<List<Row>>)

pub fn Part.is_for(self, workers: Workforce) -> Bool {
  claim never panics
  claim result == fits(self, workers)

  :postponed(first, owing) = self else return true
  if first + owing.size > workers.paid_batches() { return false }
  for at, rows in owing {
    if not places.check_rows(rows, workers.roster.ids[first + at].count()) { return false }
  }

  true
}

inline fn in_parts(batches: Size, part: fn(Size) -> Part) -> List<Part> {
  List.filled_by(batches.ceil_div(batches_in_a_part), at => part(at * batches_in_a_part))
}

// Each file's parts are its header, and then some that come to all of its lines.
pub fn slips_parts(workers: Workforce) -> List<Part> {
  claim never panics
  claim result.first() == :slips_header
    and text_of_all(result[1..], workers) == whole(:slips, workers)

  parts = in_parts(workers.paid_batches(), first => :slips(first))
  proof come_to_the_whole(parts, :slips, workers)
  [Part.slips_header] + parts
}

pub fn totals_parts(workers: Workforce) -> List<Part> {
  claim never panics
  claim result.first() == :totals_header
    and text_of_all(result[1..], workers)
      == whole(:paid_totals, workers) + whole(:absent_totals, workers)

  paid = in_parts(workers.paid_batches(), first => :paid_totals(first))
  absent = in_parts(workers.absent_batches(), first => :absent_totals(first))
  proof come_to_the_whole(paid, :paid_totals, workers)
  proof come_to_the_whole(absent, :absent_totals, workers)
  prove text_of_all(paid + absent, workers)
    == text_of_all(paid, workers) + text_of_all(absent, workers)
  [Part.totals_header] + (paid + absent)
}

// `counted` has what `write` returned for each part of the slips.
pub fn postponed_parts(workers: Workforce, counted: [Tally]) -> List<Part> {
  require counted.size == workers.paid_batches()
  claim never panics
  claim result.first() == :postponed_header
  claim if are_tallies(counted, workers, 0) {
    text_of_all(result[1..], workers) == whole(:postponed, workers)
      and every part in result { fits(part, workers) }
  }

  parts = in_parts(counted.size, first => postponed_part(counted, first))
  proof if are_tallies(counted, workers, 0) {
    prove every at, part in parts {
      fits(part, workers)
        and text_of(part, workers) == stretch(:postponed, workers, at * batches_in_a_part)
    } by {
      has_all_who_owe(part, counted, workers, at * batches_in_a_part)
    }

    come_to_the_whole(parts, :postponed, workers)
  }

  [Part.postponed_header] + parts
}

fn postponed_part(counted: [Tally], first: Size) -> Part {
  require first <= counted.size
  claim never panics
  claim is_part_from(result, counted, first)

  :postponed(first, counted[first..].first_items(batches_in_a_part).map(batch => batch.owing))
}

// Returns a tally for each batch of slips.
pub fn write(edit out: RowWriter, part: Part, workers: Workforce) -> List<Tally> {
  require part.is_for(workers)
  claim never panics except [row_writer.room_for_rows]
  claim terminates
  claim if part is not :slips_header | :totals_header | :postponed_header {
    out.output() == (old out).output() + text_of(part, workers)
  }

  claim if part is :slips(first) {
    result.size == max(end_of_part(:slips, workers, first) - first, 0)
      and are_tallies(result, workers, first)
  } else {
    result.size == 0
  }

  names = workers.firm.deductions.map(deduction => deduction.name)
  has_taxable_pay = workers.ledger.has_taxable_pay
  match part {
    :slips_header => out.add_header(slip_columns(names, has_taxable_pay))
    :slips(first) => return write_slips(edit out, workers, first)
    :totals_header => totals_report.write_header(edit out, names, has_taxable_pay)
    :paid_totals(first) => write_paid_totals(edit out, workers, first)
    :absent_totals(first) => write_absent_totals(edit out, workers, first)
    :postponed_header => out.add_header([columns.worker, "deduction", "due", "taken", "postponed"])
    :postponed(first, owing) => write_postponed(edit out, workers, first, owing)
  }

  []
}

fn slip_columns(deduction_names: [Text], has_taxable_pay: Bool) -> List<Text> {
  var leading: List<Text> = [
    columns.worker,
    columns.hours,
    columns.rate,
    columns.base_pay,
    columns.overtime_premium,
    columns.gross,
  ]
  if has_taxable_pay { leading.push(columns.taxable_pay) }
  leading + deduction_names + [columns.take_home]
}

fn write_slips(edit out: RowWriter, workers: Workforce, first: Size) -> List<Tally> {
  claim never panics except [row_writer.room_for_rows]
  claim out.output() == (old out).output() + stretch(:slips, workers, first)
  claim result.size == max(end_of_part(:slips, workers, first) - first, 0)
    and are_tallies(result, workers, first)

  var counted = List<Tally>()
  for number in first..min(first + batches_in_a_part, workers.paid_batches()) {
    invariant out.output() == (old out).output() + batches_text(:slips, workers, first, number)

    batch = workers.paid(number)
    slips = payday.calculate(workers.firm, batch.sheet, batch.so_far)
    spec paid = workers_in(workers, number)
    proof all_agree(workers.firm, batch, slips, paid)
    add_slips(
      edit out,
      batch,
      slips,
      workers.ledger.has_taxable_pay,
      proof_only(workers.firm),
      proof_only(paid),
    )
    found = Tally.of(slips)
    proof lists_all_who_owe(found, slips, workers, number)
    counted.push(found)
  }

  counted
}

fn add_slips(
  edit out: RowWriter,
  batch: Batch,
  slips: Slips,
  has_taxable_pay: Bool,
  firm: ProofOnly<Rules>,
  paid: ProofOnly<List<Worker>>,
) {
  proved require are_paid(firm, batch, slips, paid)
  proved require every worker in paid { worker.has_taxable_pay == has_taxable_pay }
  claim never panics except [row_writer.room_for_rows]
  claim out.output() == (old out).output() + lines_for_all(:slips, firm, paid)

  hours = batch.sheet.hours.map(worked => Cents(worked))
  rates = batch.sheet.rates.map(rate => Cents(rate))
  earned = slips.earnings
  var amounts: List<Column> = [
    :cents(hours),
    :cents(rates),
    :cents(earned.base_pay),
    :cents(earned.overtime_premium),
    :cents(earned.gross),
  ]
  if has_taxable_pay { amounts.push(:cents(slips.taxable_pay)) }
  spec (leading, first) = (amounts, amounts.size)
  for count, deducted in slips.lines {
    invariant amounts.size == first + count and amounts[..first] == leading
    invariant every at in 0..count { amounts[first + at].amounts() == slips.lines[at].taken }

    amounts.push(:cents(deducted.taken))
  }

  amounts.push(:cents(slips.take_home))
  prove every at, column in amounts { column.amounts().size == paid.size } by {
    if first <= at < amounts.size - 1 {
      prove amounts[first + (at - first)].amounts() == slips.lines[at - first].taken
    }
  }

  out.add_rows(batch.ids, amounts)
  prove every row, worker in paid {
    row_writer.amounts_in(amounts, row)
      == clerk.slip_of(firm, worker).amounts(worker.has_taxable_pay)
  } by {
    prove clerk.agrees_with(slips, row, firm, worker) and batch.has(row, worker)
    prove every at in first..amounts.size - 1 {
      amounts[at].amounts()[row] == clerk.taken(firm, worker, at - first)
    }
  }

  proof are_the_slips(batch.ids, amounts, firm, paid, paid.size)
}

fn write_paid_totals(edit out: RowWriter, workers: Workforce, first: Size) {
  claim never panics except [row_writer.room_for_rows]
  claim out.output() == (old out).output() + stretch(:paid_totals, workers, first)

  for number in first..min(first + batches_in_a_part, workers.paid_batches()) {
    invariant out.output()
      == (old out).output() + batches_text(:paid_totals, workers, first, number)

    batch = workers.paid(number)
    slips = payday.calculate(workers.firm, batch.sheet, batch.so_far)
    after = payday.totals_after(batch.so_far, slips)
    proof all_agree(workers.firm, batch, slips, workers_in(workers, number))
    proof are_the_totals(
      workers.firm,
      batch,
      slips,
      after,
      workers_in(workers, number),
      workers.ledger.has_taxable_pay,
    )
    totals_report.write(edit out, batch.ids, after, workers.ledger.has_taxable_pay)
  }
}

fn write_absent_totals(edit out: RowWriter, workers: Workforce, first: Size) {
  claim never panics except [row_writer.room_for_rows]
  claim out.output() == (old out).output() + stretch(:absent_totals, workers, first)

  for number in first..min(first + batches_in_a_part, workers.absent_batches()) {
    invariant out.output()
      == (old out).output() + batches_text(:absent_totals, workers, first, number)

    batch = workers.kept_batch(number)
    proof are_kept(workers, number, batch)
    totals_report.write(edit out, batch.ids, batch.totals, workers.ledger.has_taxable_pay)
  }
}

fn write_postponed(edit out: RowWriter, workers: Workforce, first: Size, owing: [List<Row>]) {
  proved require are_rows_from(owing, workers, first)
  claim never panics
  claim out.output() == (old out).output() + owing_text(workers, first, owing, owing.size)

  names = workers.firm.deductions.map(deduction => Cell(deduction.name))
  for at, rows in owing {
    batch = workers.some_paid(first + at, rows)
    slips = payday.calculate(workers.firm, batch.sheet, batch.so_far)
    spec chosen = workers_at(workers, first + at, rows)
    proof all_agree(workers.firm, batch, slips, chosen)
    add_postponed(edit out, batch, names, slips, proof_only(workers.firm), proof_only(chosen))
  }
}

fn add_postponed(
  edit out: RowWriter,
  batch: Batch,
  names: [Cell],
  slips: Slips,
  firm: ProofOnly<Rules>,
  paid: ProofOnly<List<Worker>>,
) {
  proved require are_paid(firm, batch, slips, paid) and are_names(names, firm)
  claim never panics
  claim out.output() == (old out).output() + lines_for_all(:postponed, firm, paid)

  for row in 0..slips.take_home.size {
    // The workers before this one have all of their lines.
    invariant out.output() == (old out).output() + lines_for_all(:postponed, firm, paid[..row])

    spec before = out.output()
    prove clerk.agrees_with(slips, row, firm, paid[row]) and batch.has(row, paid[row])
    for at, deducted in slips.lines {
      invariant out.output()
        == before + range_list(0, at).flat_map(done => postponed_line(firm, paid[row], done))

      (taken, postponed) = (deducted.taken[row], deducted.postponed[row])
      if postponed > 0 {
        add_postponement(edit out, batch.ids, row, names[at], taken, postponed)
      }
    }

    proof unfold lines_for(:postponed, firm, paid[row])
  }
}

inline fn add_postponement(
  edit out: RowWriter,
  workers: Ids,
  row: Size,
  name: Cell,
  taken: Cents,
  postponed: money.Total,
) {
  proved require row < workers.keys.size
    and name.bytes.last() == ','
    and postponed <= money.max_total + money.max_cents
  spec start = workers.cell(row) + [','] + name.bytes[..name.bytes.size - 1]
  claim never panics
  claim out.output() == (old out).output() + line(start, [taken + postponed, taken, postponed])

  out.add_id(workers, row)
  out.add_cell(name)
  out.add_amount(taken + postponed)
  out.add_amount(taken)
  out.add_amount(postponed)
  out.end_row()
}
