// Why each row of the totals ends up with its own worker, or else among the absent.
part of ledger

spec fn holds_the_paid(paid: Table, records: [Record], roster: [Ids]) -> Bool {
  opaque
  is_within_limits(paid) and every place: Place { is_in_place(paid, records, roster, place) }
}

spec fn is_in_place(paid: Table, records: [Record], roster: [Ids], place: Int) -> Bool {
  if is_place(roster, place) {
    id = id_at(roster, place)
    paid.has_row(place) == (any record in records { record.id == id })
      and (paid.has_row(place) or paid.is_blank(place))
      and every record in records {
        if record.id == id { year_in(paid.row(place)) == record.totals }
      }
  } else {
    true
  }
}

spec fn holds_the_absent(stored: Table, absent_ids: [Ids], absent: [Record]) -> Bool {
  opaque
  is_within_limits(stored)
    and is_in_use(absent_ids, stored)
    and count_of(absent_ids) == absent.size
    and every place, record in absent {
      id_at(absent_ids, place) == record.id and year_in(stored.row(place)) == record.totals
    }
}

spec fn count_of(batches: [Ids]) -> Int {
  last = batches.last() else return 0
  (batches.size - 1) * batch_size + last.keys.size
}

spec fn is_in_use(absent_ids: [Ids], stored: Table) -> Bool {
  has_first_places(absent_ids, count_of(absent_ids))
    and stored.batches() == absent_ids.size
    and absent_ids.size * batch_size <= not_found
}

spec fn has_grown(now: Table, was: Table) -> Bool {
  now.shape == was.shape and every place: Place { now.keeps(was, place) }
}

// Of the first `count` rows, those whose workers aren't on the roster.
spec fn rows_not_found(on_roster: [Place], count: Int) -> [Int] {
  claim every row in result {
    0 <= row < min(count, on_roster.size) and on_roster[row] == not_found
  }

  if not 0 < count <= on_roster.size { return [] }
  rows_not_found(on_roster, count - 1)
    + if on_roster[count - 1] == not_found { [count - 1] } else { [] }
}

spec fn has_placed(
  was: [Ids],
  now: [Ids],
  workers: Ids,
  on_roster: [Place],
  absent_places: [Place],
  count: Int,
) -> Bool {
  (start, rows) = (count_of(was), rows_not_found(on_roster, count))
  has_first_places(was, start)
    and has_first_places(now, start + rows.size)
    and count_of(now) == start + rows.size
    and absent_places.size == on_roster.size
    and (every place in 0..start { id_at(now, place) == id_at(was, place) })
    and (every place in absent_places { place >= start })
    and every at, row in rows {
      row < workers.keys.size
        and absent_places[row] == start + at
        and id_at(now, start + at) == workers.cell(row)
    }
}

// How many of the roster's places before `end` have no row, and aren't `filled` either.
spec fn unfilled(paid: Table, filled: [Place], roster: [Ids], end: Int) -> Int {
  claim result >= 0

  if end <= 0 { return 0 }
  is_free = is_place(roster, end - 1)
    and not paid.has_row(end - 1)
    and every place in filled { place != end - 1 }
  unfilled(paid, filled, roster, end - 1) + Int(is_free)
}

proof fn all_are_unfilled(paid: Table, roster: [Ids], batches: Int) {
  require 0 <= batches <= roster.size, roster.size * batch_size <= not_found
  require every batch in roster { batch.keys.size <= batch_size }
  require every place: Place { not paid.has_row(place) }
  claim unfilled(paid, [], roster, batches * batch_size)
    == roster[..batches].sum(batch => batch.keys.size)

  if batches > 0 {
    all_are_unfilled(paid, roster, batches - 1)
    start = (batches - 1) * batch_size
    prove every rows in 0..=batch_size {
      unfilled(paid, [], roster, start + rows)
        == unfilled(paid, [], roster, start) + min(rows, roster[batches - 1].keys.size)
    }
  }
}

proof fn none_is_unfilled(paid: Table, roster: [Ids], end: Int) {
  require unfilled(paid, [], roster, end) == 0
  claim every place in 0..end {
    if is_place(roster, place) { paid.has_row(place) }
  }

  if end > 0 { none_is_unfilled(paid, roster, end - 1) }
}

proof fn fills_one(paid: Table, filled: [Place], next: Place, roster: [Ids], end: Int) {
  spec is_free = is_place(roster, next) and not paid.has_row(next) and not filled.has(next)
  claim unfilled(paid, filled + [next], roster, end)
    == unfilled(paid, filled, roster, end) - Int(is_free and next < end)

  decreases max(end, 0)

  if end > 0 { fills_one(paid, filled, next, roster, end - 1) }
}

proof fn fills_all(paid: Table, wanted: [Place], roster: [Ids], count: Int) {
  spec end = roster.size * batch_size

  require 0 <= count <= wanted.size, end <= not_found
  require every row, place in wanted {
    place == not_found
      or (is_place(roster, place)
        and not paid.has_row(place)
        and every earlier in 0..row { wanted[earlier] != place })
  }

  claim unfilled(paid, wanted[..count], roster, end)
    == unfilled(paid, [], roster, end) - wanted[..count].count(place => place != not_found)

  if count > 0 {
    fills_all(paid, wanted, roster, count - 1)
    fills_one(paid, wanted[..count - 1], wanted[count - 1], roster, end)
  }
}

proof fn has_filled(was: Table, now: Table, wanted: [Place], roster: [Ids], end: Int) {
  require end <= not_found
  require every place: Place {
    place == not_found or now.has_row(place) == (was.has_row(place) or wanted.has(place))
  }

  claim unfilled(now, [], roster, end) == unfilled(was, wanted, roster, end)
  decreases max(end, 0)

  if end > 0 { has_filled(was, now, wanted, roster, end - 1) }
}

proof fn starts_right(ledger: Ledger, shape: Shape, roster: [Ids]) {
  require is_roster(roster), ledger.records == [], ledger.absent_ids.size == 0
  require ledger.paid.shape == shape, ledger.paid.batches() == roster.size
  require ledger.absent.shape == shape, ledger.absent.batches() == 0
  require every place: Place {
    ledger.paid.is_blank(place) and ledger.absent.is_blank(place)
  }

  require ledger.new_workers == roster.sum(batch => batch.keys.size)
  claim is_right(ledger, shape, roster)

  all_are_unfilled(ledger.paid, roster, roster.size)
}

proof fn stays_within_limits(was: Table, now: Table, rows: Listed, wanted: [Place], roster: [Ids]) {
  require rows.is_sound(was.shape, roster),
    now.shape == was.shape,
    wanted.size == rows.on_roster.size
  require is_within_limits(was), now.has_taken(was, rows.amounts, wanted, not_found)
  claim is_within_limits(now)
}

proof fn stays_in_place(
  was: Table,
  now: Table,
  records: [Record],
  rows: Listed,
  roster: [Ids],
  place: Place,
) {
  require are_distinct(roster), rows.is_sound(was.shape, roster), now.shape == was.shape
  require is_in_place(was, records, roster, place),
    now.has_taken(was, rows.amounts, rows.on_roster, not_found)
  claim is_in_place(now, records + rows.records, roster, place)

  if is_place(roster, place) {
    id = id_at(roster, place)
    prove every row, record in rows.records { (record.id == id) == (rows.on_roster[row] == place) }

    if rows.on_roster.find(place) is some(found) {
      prove rows.records[found].id == id and (records + rows.records)[records.size + found].id == id
    }
  }
}

proof fn finds_the_absent(rows: Listed, shape: Shape, roster: [Ids], count: Int) {
  require rows.is_sound(shape, roster),
    0 <= count <= rows.records.size,
    rows.records.size == rows.on_roster.size

  spec absent = absent_of(rows.records[..count], roster)
  claim absent.size == rows_not_found(rows.on_roster, count).size
  claim every at, row in rows_not_found(rows.on_roster, count) { absent[at] == rows.records[row] }

  if count > 0 { finds_the_absent(rows, shape, roster, count - 1) }
}

proof fn absent_stay_right(
  was: Ledger,
  now: Ledger,
  with_room: Table,
  rows: Listed,
  absent_places: [Place],
  roster: [Ids],
) {
  spec shape = was.absent.shape
  spec earlier = absent_of(was.records, roster)

  require rows.is_sound(shape, roster), holds_the_absent(was.absent, was.absent_ids, earlier)
  require has_grown(with_room, was.absent),
    now.absent.shape == shape,
    is_in_use(now.absent_ids, now.absent)
  require has_placed(
    was.absent_ids, now.absent_ids, rows.workers, rows.on_roster, absent_places,
    rows.on_roster.size,
  )
  require now.absent.has_taken(with_room, rows.amounts, absent_places, not_found)

  claim holds_the_absent(now.absent, now.absent_ids, earlier + absent_of(rows.records, roster))

  finds_the_absent(rows, shape, roster, rows.records.size)
  stays_within_limits(with_room, now.absent, rows, absent_places, roster)
  prove every place in 0..earlier.size { now.absent.row(place) == was.absent.row(place) }
}

proof fn paid_stay_right(was: Table, now: Table, records: [Record], rows: Listed, roster: [Ids]) {
  spec end = roster.size * batch_size

  require are_distinct(roster), rows.is_sound(was.shape, roster), now.shape == was.shape
  require holds_the_paid(was, records, roster),
    now.has_taken(was, rows.amounts, rows.on_roster, not_found)

  claim holds_the_paid(now, records + rows.records, roster)
  claim unfilled(now, [], roster, end)
    == unfilled(was, [], roster, end) - rows.on_roster.count(place => place != not_found)

  stays_within_limits(was, now, rows, rows.on_roster, roster)
  prove every place: Place { is_in_place(now, records + rows.records, roster, place) } by {
    stays_in_place(was, now, records, rows, roster, place)
  }

  fills_all(was, rows.on_roster, roster, rows.on_roster.size)
  has_filled(was, now, rows.on_roster, roster, end)
}

pub proof fn is_all_right(ledger: Ledger, shape: Shape, roster: [Ids]) {
  require is_right(ledger, shape, roster), is_slot_count(shape.columns())
  claim ledger.is_usable()
    and ledger.paid.batches() == roster.size
    and ledger.has_the_paid(roster)
    and ledger.has_the_absent(roster)
  claim if ledger.new_workers == 0 {
    every place: Place {
      if is_place(roster, place) { ledger.is_listed(id_at(roster, place)) }
    }
  }

  if ledger.new_workers == 0 {
    none_is_unfilled(ledger.paid, roster, roster.size * batch_size)
  }
}
