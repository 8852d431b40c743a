// The plain version: one worker's slip, worked out as a clerk would. It calls none of the program's
// code. Where the program takes deductions from the highest priority down, this takes them all and
// then cuts from the lowest priority up.
import ./bands { Band }
import ./charges { Choice }
import ./rules { Deduction }

// One deduction, and where the worker stands with it.
pub data Entry { deduction: Deduction, choice: Choice, paid: Int, owed: Int }

pub data SlipLine { taken: Int, postponed: Int }

pub data Slip {
  base_pay: Int,
  gross: Int,
  taxable_pay: Int,
  take_home: Int,
  lines: Map<Text, SlipLine>,
}

fn to_cents(millionths: Int) -> Int {
  millionths / 1_000_000 + if millionths % 1_000_000 >= 500_000 { 1 } else { 0 }
}

// Peels the bands off from the top.
fn banded(amount: Int, bands: [Band]) -> Int {
  var rest = amount, sum = 0
  for band in reverse bands {
    if rest > band.above {
      sum += (rest - band.above) * band.factor
      rest = band.above
    }
  }

  sum
}

fn charge(entry: Entry, gross: Int) -> Int {
  match (entry.choice, entry.deduction.formula) {
    (:share(share), _) => to_cents(gross * share)
    (:fixed(amount), _) => amount
    (:standard, :fixed(amount)) => amount
    (:standard, :banded(bands)) => to_cents(banded(gross, bands))
  }
}

// The line as it would be if pay were no object.
fn full_line(entry: Entry, gross: Int) -> SlipLine {
  today = charge(entry, gross)
  ceiling = entry.deduction.ceiling else return SlipLine { taken: entry.owed + today, postponed: 0 }
  room = max(ceiling - entry.paid, 0)
  old_debt = min(entry.owed, room)
  SlipLine { taken: old_debt + min(today, room - old_debt), postponed: entry.owed - old_debt }
}

pub fn slip(hours: Int, rate: Int, overtime: [Band], protected_pay: Int, entries: [Entry]) -> Slip {
  base_pay = to_cents(hours * 10_000 * rate)
  gross = base_pay + to_cents(banded(hours, overtime) * rate)
  var lines = Map<Text, SlipLine>(), take_home = gross
  for entry in entries {
    line = full_line(entry, gross)
    take_home -= line.taken
    lines[entry.deduction.name] = line
  }

  for kind in [rules.Kind.optional, :mandatory, :withholding] {
    of_kind = entries.filter(entry => entry.deduction.kind == kind)
    for entry in reverse of_kind.sorted_by(candidate => candidate.deduction.priority) {
      if take_home >= protected_pay { break }
      edit line = lines.get(entry.deduction.name) else panic("every deduction has a line")
      cut = min(line.taken, protected_pay - take_home)
      line.taken -= cut
      line.postponed += cut
      take_home += cut
    }
  }

  Slip { base_pay, gross, taxable_pay: gross, take_home, lines }
}
