// Holds every worker's totals, packed, from when they're read until the payday is saved.
part proofs/ledger

import ./id_index { are_distinct, id_at, is_place, is_place_of, not_found }
import ./ids { Ids }
import ./money { max_total }
import ./packed { Load, Shape, Table }
import ./places { Place, batch_size, place_of }
import ./stored_totals { is_slot_count, is_within_limits, year_in }
import ./totals { Year, blank_year }

// What the totals say of one worker.
pub spec data Record { id: List<u8>, totals: Year }

// `paid` has each worker's totals at the place that they have on the roster. `unpaid` has those
// that are just carried forward, in the file's order. `records` are the rows that have been added.
pub type Ledger {
  pub readonly paid: Table,
  pub readonly unpaid: Table,
  pub readonly unpaid_ids: List<Ids> = [],
  pub readonly new_workers: Size,
  pub readonly has_taxable_pay: Bool,  // Whether the payday's results report it.
  pub readonly records: ProofOnly<List<Record>> = proof_only([]),
}

pub spec fn Ledger.deductions(self) -> Int { stored_totals.deductions_in(@paid.shape.columns()) }

pub spec fn Ledger.paid_year(self, place: Int) -> Year { year_in(@paid.row(place)) }

pub spec fn Ledger.unpaid_year(self, place: Int) -> Year { year_in(@unpaid.row(place)) }

pub spec fn is_on(roster: [Ids], id: [u8]) -> Bool { not is_place_of(id, not_found, roster) }

// A worker who's paid has the amounts of their own record. Only one who has none starts at zero.
pub spec fn Ledger.has_the_paid(self, roster: [Ids]) -> Bool {
  every place: Place {
    if is_place(roster, place) {
      (every record in @records {
        if record.id == id_at(roster, place) { @paid_year(place) == record.totals }
      }) and (@is_listed(id_at(roster, place)) or @paid_year(place) == blank_year(@deductions()))
    }
  }
}

pub spec fn Ledger.is_listed(self, id: [u8]) -> Bool {
  any record in @records { record.id == id }
}

// Every other record is carried forward, once and in order.
pub spec fn Ledger.has_the_unpaid(self, roster: [Ids]) -> Bool {
  carried = @records.filter(record => not is_on(roster, record.id))
  has_first_places(@unpaid_ids, carried.size) and every place, record in carried {
    id_at(@unpaid_ids, place) == record.id and @unpaid_year(place) == record.totals
  }
}

// Every batch but the last is full.
pub spec fn has_first_places(batches: [Ids], count: Int) -> Bool {
  count >= 0
    and batches.size == count.ceil_div(batch_size)
    and every at, batch in batches { batch.keys.size == min(count - at * batch_size, batch_size) }
}

// The tables have room for everyone, and no total is above the limit.
pub spec fn Ledger.is_usable(self) -> Bool {
  @unpaid.shape == @paid.shape
    and is_slot_count(@paid.shape.columns())
    and @unpaid.batches() == @unpaid_ids.size
    and (every batch in @unpaid_ids { batch.keys.size <= batch_size })
    and @paid.batches() * batch_size <= not_found
    and @unpaid_ids.size * batch_size <= not_found
    and is_within_limits(@paid)
    and is_within_limits(@unpaid)
}

// Some of the file's rows, and each one's place on the roster.
pub data Listed {
  workers: Ids,
  on_roster: List<Place>,
  amounts: Load,
  records: ProofOnly<List<Record>>,
}

// The rows' ids, places and amounts are those of their records.
pub spec fn Listed.is_sound(self, shape: Shape, roster: [Ids]) -> Bool {
  opaque
  @records.size == @workers.keys.size == @on_roster.size and every row, record in @records {
    @workers.cell(row) == record.id
      and is_place_of(record.id, @on_roster[row], roster)
      and record.totals == year_in(@amounts.row(shape, row))
      and every slot in 0..shape.columns() { @amounts.number(shape, row, slot) <= max_total }
  }
}

pub spec fn records_of(listed: [Listed]) -> [Record] {
  last = listed.last() else return []
  records_of(listed[..listed.size - 1]) + last.records
}

pub spec fn is_roster(roster: [Ids]) -> Bool {
  are_distinct(roster) and every batch in roster { batch.keys.size <= batch_size }
}

// What's true of a ledger after any number of rows.
pub spec fn is_right(ledger: Ledger, shape: Shape, roster: [Ids]) -> Bool {
  opaque

  claim if result { ledger.paid.shape == shape }

  is_roster(roster)
    and ledger.paid.shape == shape
    and ledger.unpaid.shape == shape
    and ledger.paid.batches() == roster.size
    and holds_the_paid(ledger.paid, ledger.records, roster)
    and ledger.new_workers == unfilled(ledger.paid, [], roster, roster.size * batch_size)
    and holds_the_unpaid(ledger.unpaid, ledger.unpaid_ids, carried_of(ledger.records, roster))
}

pub fn Ledger.new(shape: Shape, roster: [Ids], has_taxable_pay: Bool) -> Ledger {
  proved require is_roster(roster)
  claim is_right(result, shape, roster)

  empty = Ledger {
    paid: Table(shape, roster.size),
    unpaid: Table(shape, 0),
    new_workers: roster.sum(batch => Int(batch.count())),
    has_taxable_pay,
  }

  proof starts_right(empty, shape, roster)
  empty
}

pub fn Ledger.add_all(edit self, more: [Listed], roster: ProofOnly<List<Ids>>) {
  spec shape = old @paid.shape
  spec was_right = is_right(old self, shape, roster)
    and every rows in more { rows.is_sound(shape, roster) }
  claim if succeeds { @records == old @records + records_of(more) }
  claim if succeeds and was_right { is_right(self, shape, roster) }

  for rows in more { @add(rows, roster) }
}

fn Ledger.add(edit self, rows: Listed, roster: ProofOnly<List<Ids>>) {
  spec shape = old @paid.shape
  spec was_right = is_right(old self, shape, roster) and rows.is_sound(shape, roster)
  claim if succeeds { @records == old @records + rows.records }
  claim if succeeds and was_right { is_right(self, shape, roster) }

  @paid.put(rows.amounts, rows.on_roster, not_found)
  @new_workers -= rows.on_roster.count(place => place != not_found)
  carried = make_places(edit @unpaid_ids, edit @unpaid, rows.workers, rows.on_roster)
  spec with_room = @unpaid
  @unpaid.put(rows.amounts, carried, not_found)
  @records = proof_only(@records + rows.records)
  proof if was_right {
    paid_stay_right(old @paid, @paid, old @records, rows, roster)
    unpaid_stay_right(old self, self, with_room, rows, carried, roster)
  }
}

// Adds the workers who aren't on the roster to the `unpaid`, and returns their places there.
fn make_places(
  edit unpaid: List<Ids>,
  edit stored: Table,
  workers: Ids,
  on_roster: [Place],
) -> List<Place> {
  claim result.size == on_roster.size and has_grown(stored, old stored)
  claim if is_in_use(old unpaid, old stored) {
    is_in_use(unpaid, stored)
      and has_placed(old unpaid, unpaid, workers, on_roster, result, on_roster.size)
  }

  var carried = List.filled(on_roster.size, not_found)
  for row, place in on_roster {
    if place == not_found {
      carried[row] = make_place(edit unpaid, edit stored, workers, row)
    }
  }

  carried
}

fn make_place(edit unpaid: List<Ids>, edit stored: Table, workers: Ids, row: Size) -> Place {
  claim has_grown(stored, old stored) and row < workers.keys.size
  claim if is_in_use(old unpaid, old stored) {
    is_in_use(unpaid, stored)
      and result == count_of(old unpaid) < not_found
      and count_of(unpaid) == result + 1
      and id_at(unpaid, result) == workers.cell(row)
      and every place in 0..result { id_at(unpaid, place) == id_at(old unpaid, place) }
  }

  if unpaid.is_empty() or unpaid[unpaid.size - 1].count() == batch_size {
    if (unpaid.size + 1) * batch_size > not_found { panic("workers are numbered in 32 bits") }
    unpaid.push(Ids(capacity: batch_size))
    stored.add_batch()
  }

  batch = unpaid.size - 1
  unpaid[batch].push_from(workers, row)
  place_of(batch, unpaid[batch].count() - 1)
}
