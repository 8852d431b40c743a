// Holds every worker's totals, packed, from when they're read until the payday is saved.
part proofs/ledger

import ./id_index { are_distinct, id_at, is_place, is_place_of, not_found }
import ./ids { Ids }
import ./money { max_total }
import ./packed { Load, Shape, Table }
import ./places { Place, batch_size, place_of }
import ./stored_totals { is_slot_count, is_within_limits, year_in }
import ./totals { Year, blank_year }

// What the totals say of one worker.
pub spec data Record { id: List<u8>, totals: Year }

// `paid` has each worker's totals at the place that they have on the roster. `absent` has those of
// the workers who aren't on it, in the file's order. `records` are the rows that have been added.
pub type Ledger {
  pub readonly paid: Table,
  pub readonly absent: Table,
  pub readonly absent_ids: List<Ids> = [],
  pub readonly new_workers: Size,
  pub readonly has_taxable_pay: Bool,  // Whether the payday's results report it.
  pub readonly records: ProofOnly<List<Record>> = proof_only([]),
}

pub spec fn Ledger.deductions(self) -> Int { stored_totals.deductions_in(@paid.shape.columns()) }

pub spec fn Ledger.paid_year(self, place: Int) -> Year { year_in(@paid.row(place)) }

pub spec fn Ledger.absent_year(self, place: Int) -> Year { year_in(@absent.row(place)) }

pub spec fn is_on(roster: [Ids], id: [u8]) -> Bool { not is_place_of(id, not_found, roster) }

pub spec fn absent_of(records: [Record], roster: [Ids]) -> [Record] {
  records.filter(record => not is_on(roster, record.id))
}

// A worker who's paid has the amounts of their own record. Only one who has none starts at zero.
pub spec fn Ledger.has_the_paid(self, roster: [Ids]) -> Bool {
  every place: Place {
    if is_place(roster, place) {
      (every record in @records {
        if record.id == id_at(roster, place) { @paid_year(place) == record.totals }
      }) and (@is_listed(id_at(roster, place)) or @paid_year(place) == blank_year(@deductions()))
    }
  }
}

pub spec fn Ledger.is_listed(self, id: [u8]) -> Bool {
  any record in @records { record.id == id }
}

// Every other record is among the absent, once and in order. Workforce decides which are kept.
pub spec fn Ledger.has_the_absent(self, roster: [Ids]) -> Bool {
  absent = absent_of(@records, roster)
  has_first_places(@absent_ids, absent.size) and every place, record in absent {
    id_at(@absent_ids, place) == record.id and @absent_year(place) == record.totals
  }
}

// Every batch but the last is full.
pub spec fn has_first_places(batches: [Ids], count: Int) -> Bool {
  count >= 0
    and batches.size == count.ceil_div(batch_size)
    and every at, batch in batches { batch.keys.size == min(count - at * batch_size, batch_size) }
}

// The tables have room for everyone, and no total is above the limit.
pub spec fn Ledger.is_usable(self) -> Bool {
  @absent.shape == @paid.shape
    and is_slot_count(@paid.shape.columns())
    and @absent.batches() == @absent_ids.size
    and (every batch in @absent_ids { batch.keys.size <= batch_size })
    and @paid.batches() * batch_size <= not_found
    and @absent_ids.size * batch_size <= not_found
    and is_within_limits(@paid)
    and is_within_limits(@absent)
}

// Some of the file's rows, and each one's place on the roster.
pub data Listed {
  workers: Ids,
  on_roster: List<Place>,
  amounts: Load,
  records: ProofOnly<List<Record>>,
}

// The rows' ids, places and amounts are those of their records.
pub spec fn Listed.is_sound(self, shape: Shape, roster: [Ids]) -> Bool {
  opaque
  @records.size == @workers.keys.size == @on_roster.size and every row, record in @records {
    @workers.cell(row) == record.id
      and is_place_of(record.id, @on_roster[row], roster)
      and record.totals == year_in(@amounts.row(shape, row))
      and every slot in 0..shape.columns() { @amounts.number(shape, row, slot) <= max_total }
  }
}

pub spec fn records_of(listed: [Listed]) -> [Record] {
  last = listed.last() else return []
  records_of(listed[..listed.size - 1]) + last.records
}

pub spec fn is_roster(roster: [Ids]) -> Bool {
  are_distinct(roster) and every batch in roster { batch.keys.size <= batch_size }
}

// What's true of a ledger after any number of rows.
pub spec fn is_right(ledger: Ledger, shape: Shape, roster: [Ids]) -> Bool {
  opaque

  claim if result { ledger.paid.shape == shape }

  is_roster(roster)
    and ledger.paid.shape == shape
    and ledger.absent.shape == shape
    and ledger.paid.batches() == roster.size
    and holds_the_paid(ledger.paid, ledger.records, roster)
    and ledger.new_workers == unfilled(ledger.paid, [], roster, roster.size * batch_size)
    and holds_the_absent(ledger.absent, ledger.absent_ids, absent_of(ledger.records, roster))
}

pub fn Ledger.new(shape: Shape, roster: [Ids], has_taxable_pay: Bool) -> Ledger {
  proved require is_roster(roster)
  claim is_right(result, shape, roster)

  empty = Ledger {
    paid: Table(shape, roster.size),
    absent: Table(shape, 0),
    new_workers: roster.sum(batch => Int(batch.count())),
    has_taxable_pay,
  }

  proof starts_right(empty, shape, roster)
  empty
}

pub fn Ledger.add_all(edit self, more: [Listed], roster: ProofOnly<List<Ids>>) {
  spec shape = old @paid.shape
  spec was_right = is_right(old self, shape, roster)
    and every rows in more { rows.is_sound(shape, roster) }
  claim if succeeds { @records == old @records + records_of(more) }
  claim if succeeds and was_right { is_right(self, shape, roster) }

  for rows in more { @add(rows, roster) }
}

fn Ledger.add(edit self, rows: Listed, roster: ProofOnly<List<Ids>>) {
  spec shape = old @paid.shape
  spec was_right = is_right(old self, shape, roster) and rows.is_sound(shape, roster)
  claim if succeeds { @records == old @records + rows.records }
  claim if succeeds and was_right { is_right(self, shape, roster) }

  @paid.put(rows.amounts, rows.on_roster, not_found)
  @new_workers -= rows.on_roster.count(place => place != not_found)
  absent_places = make_places(edit @absent_ids, edit @absent, rows.workers, rows.on_roster)
  spec with_room = @absent
  @absent.put(rows.amounts, absent_places, not_found)
  @records = proof_only(@records + rows.records)
  proof if was_right {
    paid_stay_right(old @paid, @paid, old @records, rows, roster)
    absent_stay_right(old self, self, with_room, rows, absent_places, roster)
  }
}

// Adds the workers who aren't on the roster to the absent, and returns their places there.
fn make_places(
  edit absent_ids: List<Ids>,
  edit stored: Table,
  workers: Ids,
  on_roster: [Place],
) -> List<Place> {
  claim result.size == on_roster.size and has_grown(stored, old stored)
  claim if is_in_use(old absent_ids, old stored) {
    is_in_use(absent_ids, stored)
      and has_placed(old absent_ids, absent_ids, workers, on_roster, result, on_roster.size)
  }

  var absent_places = List.filled(on_roster.size, not_found)
  for row, place in on_roster {
    if place == not_found {
      absent_places[row] = make_place(edit absent_ids, edit stored, workers, row)
    }
  }

  absent_places
}

fn make_place(edit absent_ids: List<Ids>, edit stored: Table, workers: Ids, row: Size) -> Place {
  claim has_grown(stored, old stored) and row < workers.keys.size
  claim if is_in_use(old absent_ids, old stored) {
    is_in_use(absent_ids, stored)
      and result == count_of(old absent_ids) < not_found
      and count_of(absent_ids) == result + 1
      and id_at(absent_ids, result) == workers.cell(row)
      and every place in 0..result { id_at(absent_ids, place) == id_at(old absent_ids, place) }
  }

  if absent_ids.is_empty() or absent_ids[absent_ids.size - 1].count() == batch_size {
    if (absent_ids.size + 1) * batch_size > not_found { panic("workers are numbered in 32 bits") }
    absent_ids.push(Ids(capacity: batch_size))
    stored.add_batch()
  }

  batch = absent_ids.size - 1
  absent_ids[batch].push_from(workers, row)
  place_of(batch, absent_ids[batch].count() - 1)
}
