// All that was read about the firm and its workers, unpacked a batch at a time.
part proofs/workforce

import ./id_index { are_distinct }
import ./ids { Ids }
import ./ledger { Ledger, Record, absent_of }
import ./payday { Timesheet, are_aligned }
import ./places { Row, are_rows_of, batch_size }
import ./rules { Rules }
import ./stored_totals { unpack }
import ./timesheet_file { Entry, Roster, has_entry }
import ./totals { Balance, Totals, Year, blank_year }

pub type Workforce {
  pub readonly firm: Rules,
  pub readonly roster: Roster,
  pub readonly ledger: Ledger,
  pub readonly is_new_year: Bool,
  pub readonly drops_idle: Bool,
}
  claim belong_together(@firm, @roster, @ledger)

pub spec fn belong_together(firm: Rules, roster: Roster, ledger: Ledger) -> Bool {
  roster.deductions == firm.deductions.size
    and ledger.deductions() == firm.deductions.size
    and ledger.paid.batches() == roster.ids.size
    and ledger.is_usable()
    // Nobody is listed twice, among the paid or the absent, and everyone has their own totals.
    and are_distinct(roster.ids)
    and are_distinct(ledger.absent_ids)
    and ledger.has_the_paid(roster.ids)
    and ledger.has_the_absent(roster.ids)
}

pub fn Workforce.new(
  take firm: Rules,
  take roster: Roster,
  take ledger: Ledger,
  is_new_year: Bool,
  drops_idle: Bool,
) -> Workforce {
  proved require belong_together(firm, roster, ledger)
  claim result.firm == firm and result.roster.entries() == roster.entries()
  claim result.ledger.records == ledger.records and result.is_new_year == is_new_year
  claim result.drops_idle == drops_idle

  Workforce { firm, roster, ledger, is_new_year, drops_idle }
}

// Someone on the timesheet. Their lines show taxable pay only if the payday `has_taxable_pay`.
pub spec data Worker { entry: Entry, so_far: Year, has_taxable_pay: Bool }

pub spec fn Worker.is_valid(self, firm: Rules) -> Bool {
  @entry.hours >= 0
    and @entry.rate >= 0
    and @so_far.gross >= 0
    and @so_far.taxable_pay >= 0
    and @so_far.take_home >= 0
    and @so_far.accounts.size == firm.deductions.size
    and every account in @so_far.accounts { account.paid >= 0 and account.owed >= 0 }
}

// A new year keeps only what's owed.
pub spec fn Workforce.this_year(self, listed: Year) -> Year {
  claim result.accounts.size == listed.accounts.size

  if not @is_new_year { return listed }
  accounts = listed.accounts.map(account => Balance { paid: 0, owed: account.owed })
  Year { gross: 0, taxable_pay: 0, take_home: 0, accounts }
}

// A worker has the totals that are listed under their id, or else zeros.
pub spec fn Workforce.worker(self, entry: Entry) -> Worker {
  opaque

  claim result.entry == entry and result.has_taxable_pay == @ledger.has_taxable_pay

  found = @ledger.records.find_where(record => record.id == entry.id)
  listed = if found is some(at) {
    @ledger.records[at].totals
  } else {
    blank_year(@firm.deductions.size)
  }

  Worker { entry, so_far: @this_year(listed), has_taxable_pay: @ledger.has_taxable_pay }
}

// Those who have totals, but aren't on the timesheet.
pub spec fn Workforce.absent(self) -> [Record] { absent_of(@ledger.records, @roster.ids) }

// Someone who's absent is idle if they earned nothing last year. But their row is the only record
// of what they owe, so it stays until that's nothing too.
pub spec fn Workforce.drops(self, record: Record) -> Bool {
  @drops_idle
    and record.totals.gross == 0
    and every account in record.totals.accounts { account.owed == 0 }
}

// Those of the absent who keep their row in the totals.
pub spec fn Workforce.kept(self) -> [Record] { @kept_of(@absent()) }

pub spec fn Workforce.kept_of(self, absent: [Record]) -> [Record] {
  absent.filter(record => not @drops(record))
}

pub spec fn Workforce.absent_before(self, batch: Int) -> [Record] {
  @absent()[..(batch * batch_size).clamp(0, @absent().size)]
}

pub spec fn Workforce.absent_in(self, batch: Int) -> [Record] {
  all = @absent()
  all[(batch * batch_size).clamp(0, all.size)..(batch * batch_size + batch_size).clamp(0, all.size)]
}

proof fn is_at_their_place(workers: Workforce, batch: Int, row: Int) {
  require 0 <= batch < workers.roster.ids.size, 0 <= row < workers.roster.ids[batch].keys.size
  claim workers.worker(workers.roster.entry(batch, row)).so_far
    == workers.this_year(workers.ledger.paid_year(batch * batch_size + row))
}

// So the rules in clerk.stet hold of everyone who's paid.
pub proof fn all_are_valid(workers: Workforce) {
  claim every entry in workers.roster.entries() { workers.worker(entry).is_valid(workers.firm) }

  first_are_valid(workers, workers.roster.ids.size)
}

proof fn first_are_valid(workers: Workforce, batches: Int) {
  require 0 <= batches <= workers.roster.ids.size
  claim every entry in workers.roster.entries_before(batches) {
    workers.worker(entry).is_valid(workers.firm)
  }

  if batches > 0 {
    first_are_valid(workers, batches - 1)
    prove every row, entry in workers.roster.entries_in(batches - 1) {
      workers.worker(entry).is_valid(workers.firm)
    } by {
      is_at_their_place(workers, batches - 1, row)
    }
  }
}

// Some of the workers who are paid. All three have the same rows.
pub data Batch { ids: Ids, sheet: Timesheet, so_far: Totals }

pub spec fn Batch.can_be_paid(self, firm: Rules) -> Bool {
  are_aligned(firm, @sheet, @so_far)
    and @so_far.are_within_limits()
    and @ids.keys.size == @so_far.gross.size <= batch_size
}

pub spec fn Batch.has(self, row: Int, worker: Worker) -> Bool {
  0 <= row < min(@ids.keys.size, @so_far.gross.size)
    and @ids.cell(row) == worker.entry.id
    and has_entry(@sheet, row, worker.entry)
    and @so_far.year(row) == worker.so_far
}

pub fn Workforce.paid_batches(self) -> Int { @roster.ids.size }

pub fn Workforce.absent_batches(self) -> Int { @ledger.absent_ids.size }

pub fn Workforce.paid(self, number: Size) -> Batch {
  require number < @roster.ids.size
  claim never panics
  claim result.can_be_paid(@firm) and result.ids.keys.size == @roster.ids[number].keys.size
  claim every row in 0..result.ids.keys.size {
    result.has(row, @worker(@roster.entry(number, row)))
  }

  @batch(number, places.first_rows(@roster.ids[number].count()), @roster.ids[number])
}

// Just these rows of a batch.
pub fn Workforce.some_paid(self, number: Size, rows: [Row]) -> Batch {
  proved require number < @roster.ids.size and are_rows_of(rows, @roster.ids[number].keys.size)
  claim never panics
  claim result.can_be_paid(@firm) and result.ids.keys.size == rows.size
  claim every at, row in rows { result.has(at, @worker(@roster.entry(number, row))) }

  @batch(number, rows, ids_in(@roster.ids[number], rows))
}

fn ids_in(batch: Ids, rows: [Row]) -> Ids {
  proved require are_rows_of(rows, batch.keys.size)
  claim never panics
  claim result.keys.size == rows.size
    and every at, row in rows { result.cell(at) == batch.cell(row) }

  proof places.all_rows_are_in_place(rows, batch.keys.size)
  if rows.size == batch.count() { return batch }
  var chosen = Ids(capacity: rows.size)
  for count, row in rows {
    invariant chosen.keys.size == count

    chosen.push_from(batch, row)
  }

  chosen
}

fn Workforce.batch(self, number: Size, rows: [Row], take chosen: Ids) -> Batch {
  proved require number < @roster.ids.size and are_rows_of(rows, @roster.ids[number].keys.size)
  proved require chosen.keys.size == rows.size
    and every at, row in rows { chosen.cell(at) == @roster.ids[number].cell(row) }
  claim never panics
  claim result.can_be_paid(@firm) and result.ids.keys.size == rows.size
  claim every at, row in rows { result.has(at, @worker(@roster.entry(number, row))) }

  proof places.all_rows_are_in_place(rows, @roster.ids[number].keys.size)
  so_far = @start_from(unpack(@ledger.paid, number, rows))
  Batch { ids: chosen, sheet: @roster.timesheet(number, rows), so_far }
}

// Those of a batch of the absent who keep their row, and their totals.
pub data KeptBatch { ids: Ids, totals: Totals }

pub fn Workforce.kept_batch(self, number: Size) -> KeptBatch {
  require number < @ledger.absent_ids.size
  spec kept = @kept_of(@absent_in(number))
  claim never panics
  claim result.ids.keys.size == result.totals.gross.size == kept.size
  claim every row, record in kept {
    result.ids.cell(row) == record.id and result.totals.year(row) == @this_year(record.totals)
  }

  rows = @kept_rows(number)
  KeptBatch {
    ids: ids_in(@ledger.absent_ids[number], rows),
    totals: @start_from(unpack(@ledger.absent, number, rows)),
  }
}

fn Workforce.kept_rows(self, number: Size) -> List<Row> {
  proved require number < @ledger.absent_ids.size
  spec absent = @absent_in(number)
  claim never panics
  claim are_rows_of(result, absent.size) and result.size == @kept_of(absent).size
  claim every at, row in result { absent[row] == @kept_of(absent)[at] }

  all = places.first_rows(@ledger.absent_ids[number].count())
  if not @drops_idle { return all }
  last_year = unpack(@ledger.absent, number, all)
  rows = all.filter(row => not last_year.has_no_pay_or_debt(row))
  proof are_the_kept(self, absent, last_year, all, all.size)
  rows
}

pub fn Workforce.count_dropped(self) -> Int {
  claim result == @absent().size - @kept().size

  var dropped = 0
  for number, batch in @ledger.absent_ids {
    invariant dropped == @absent_before(number).size - @kept_of(@absent_before(number)).size

    dropped += batch.count() - @kept_rows(number).size
  }

  dropped
}

fn Workforce.start_from(self, take listed: Totals) -> Totals {
  proved require listed.are_within_limits()
  claim never panics
  claim result.gross.size == listed.gross.size
    and result.accounts.size == listed.accounts.size
    and result.are_within_limits()
  claim every row in 0..listed.gross.size { result.year(row) == @this_year(listed.year(row)) }

  if @is_new_year { listed.for_new_year() } else { listed }
}
