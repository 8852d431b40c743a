// Decides who may be paid without having a row in the totals, and so start at zero.
import ./id_index { IdIndex, id_at, is_place, not_found }
import ./ids { Ids }
import ./input { Mistake }
import ./ledger { Ledger, is_all_right, is_right }
import ./places { Place, batch_size, place_of }
import ./starters_file { Starters }

pub type MayStart = nobody | only(Starters) | anyone

spec fn MayStart.allows(self, id: [u8]) -> Bool {
  match self {
    :nobody => false
    :only(starters) => any row in 0..starters.ids.keys.size { starters.ids.cell(row) == id }
    :anyone => true
  }
}

// Nobody starts at zero unless the user allows it, and no starter has totals already.
pub spec fn MayStart.is_obeyed(self, ledger: Ledger, roster: [Ids]) -> Bool {
  (every place: Place {
    if is_place(roster, place) {
      ledger.is_listed(id_at(roster, place)) or @allows(id_at(roster, place))
    }
  })
    and if self is :only(starters) {
      every row in 0..starters.ids.keys.size { not ledger.is_listed(starters.ids.cell(row)) }
    }
}

// The indexes are those of the roster, and of the ledger's other workers.
pub fn MayStart.check(self, ledger: Ledger, roster: [Ids], index: IdIndex, absent_index: IdIndex) {
  proved require is_right(ledger, ledger.paid.shape, roster) and ledger.is_usable()
  proved require index.is_of(roster) and absent_index.is_of(ledger.absent_ids)
  claim if succeeds { @is_obeyed(ledger, roster) }

  proof is_all_right(ledger, ledger.paid.shape, roster)
  match self {
    :nobody => if first_new_worker(ledger, roster, except: []) is some(id) {
      fail no_row(id, "list them with --starters FILE, or else pass --new-workers")
    }
    :only(starters) => check_starters(ledger, starters, roster, index, absent_index)
    :anyone => {}
  }
}

fn no_row(id: Str, advice: Str) -> Mistake {
  Mistake { message: "there's no row for \"{id}\". If they're new, {advice}" }
}

// Fails if a starter has totals, or if anyone else on the roster has none.
fn check_starters(
  ledger: Ledger,
  starters: Starters,
  roster: [Ids],
  index: IdIndex,
  absent_index: IdIndex,
) {
  the_list = "the list of starters in {starters.file}"
  on_roster = index.find(roster, starters.ids)
  among_absent = absent_index.find(ledger.absent_ids, starters.ids)
  for row, place in on_roster {
    has_totals = if place == not_found {
      among_absent[row] != not_found
    } else {
      ledger.paid.is_filled(place)
    }

    if has_totals {
      id = starters.ids.text(row)
      fail Mistake { message: "\"{id}\" already has totals, so take them off {the_list}" }
    }
  }

  if first_new_worker(ledger, roster, except: on_roster) is some(id) {
    fail no_row(id, "add them to {the_list}")
  }
}

// The first worker on the roster who has no totals, apart from those at the places in `except`.
fn first_new_worker(ledger: Ledger, roster: [Ids], except: [Place]) -> Text? {
  claim if result is none and ledger.new_workers != 0 {
    every place: Place {
      if is_place(roster, place) { ledger.paid.has_row(place) or except.has(place) }
    }
  }

  if ledger.new_workers == 0 { return none }
  excepted = Set.of(except)
  for number, batch in roster {
    for row in 0..batch.count() {
      invariant every done: Place {
        if done < number * batch_size + row and is_place(roster, done) {
          ledger.paid.has_row(done) or except.has(done)
        }
      }

      place = place_of(number, row)
      if not ledger.paid.is_filled(place) and not excepted.has(place) { return batch.text(row) }
    }
  }

  none
}
