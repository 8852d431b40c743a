// The plain version: one worker's slip, worked out as a clerk would. It calls none of the program's
// code. Where the program takes deductions from the highest priority down, this takes them all and
// then cuts from the lowest priority up.
import ./bands { Band }
import ./charges { Choice }
import ./rules { Deduction }

// One deduction, and where the worker stands with it.
pub data Entry { deduction: Deduction, choice: Choice, paid: Int, owed: Int }

pub data SlipLine { taken: Int, postponed: Int }

pub data Slip {
  base_pay: Int,
  gross: Int,
  taxable_pay: Int,
  take_home: Int,
  lines: Map<Text, SlipLine>,
}

fn to_cents(millionths: Int) -> Int {
  millionths / 1_000_000 + if millionths % 1_000_000 >= 500_000 { 1 } else { 0 }
}

// Peels the bands off from the top.
fn banded(amount: Int, bands: [Band]) -> Int {
  var rest = amount, sum = 0
  for band in reverse bands {
    if rest > band.above {
      sum += (rest - band.above) * band.factor
      rest = band.above
    }
  }

  sum
}

fn charge(entry: Entry, pay: Int) -> Int {
  match (entry.choice, entry.deduction.formula) {
    (:share(share), _) => to_cents(pay * share)
    (:fixed(amount), _) => amount
    (:standard, :fixed(amount)) => amount
    (:standard, :banded(bands)) => to_cents(banded(pay, bands))
  }
}

// The line as it would be if pay were no object.
fn full_line(entry: Entry, pay: Int) -> SlipLine {
  today = charge(entry, pay)
  ceiling = entry.deduction.ceiling else return SlipLine { taken: entry.owed + today, postponed: 0 }
  room = max(ceiling - entry.paid, 0)
  old_debt = min(entry.owed, room)
  SlipLine { taken: old_debt + min(today, room - old_debt), postponed: entry.owed - old_debt }
}

// How much the year's untaxed total rises if this much more is taken.
fn untaxed(entry: Entry, taken: Int) -> Int {
  :before_tax(yearly_limit) = entry.deduction.taxation else return 0
  limit = yearly_limit else return taken
  min(entry.paid + taken, limit) - min(entry.paid, limit)
}

// The slip that results from taking these amounts for every deduction but withholding. That's taken
// in full, on the taxable pay that they leave. Before any cuts, they may come to more than the pay.
fn with_withholding(take draft: Slip, entries: [Entry]) -> Slip {
  draft.taxable_pay = draft.gross - entries.sum(entry => untaxed(entry, draft.line(entry).taken))
  for entry in entries {
    if entry.deduction.kind is :withholding {
      draft.lines[entry.deduction.name] = full_line(entry, max(draft.taxable_pay, 0))
    }
  }

  draft.take_home = draft.gross - draft.lines.values().sum(line => line.taken)
  draft
}

fn Slip.line(self, entry: Entry) -> SlipLine {
  @lines.get(entry.deduction.name) else panic("every deduction has a line")
}

fn Slip.with_cut(take self, entry: Entry, cut: Int) -> Slip {
  SlipLine { taken, postponed } = @line(entry)
  @lines[entry.deduction.name] = SlipLine { taken: taken - cut, postponed: postponed + cut }
  @take_home += cut
  self
}

pub fn slip(hours: Int, rate: Int, overtime: [Band], protected_pay: Int, entries: [Entry]) -> Slip {
  base_pay = to_cents(hours * 10_000 * rate)
  gross = base_pay + to_cents(banded(hours, overtime) * rate)
  lines = Map.of(entries, entry => (entry.deduction.name, full_line(entry, gross)))
  var draft =
    with_withholding(Slip { base_pay, gross, taxable_pay: gross, take_home: gross, lines }, entries)
  for kind in [rules.Kind.optional, :mandatory] {
    of_kind = entries.filter(entry => entry.deduction.kind == kind)
    for entry in reverse of_kind.sorted_by(candidate => candidate.deduction.priority) {
      if draft.take_home >= protected_pay { break }

      // The smallest cut that leaves the protected amount, or else all of it.
      var too_little = 0, cut = draft.line(entry).taken
      while cut - too_little > 1 {
        middle = (too_little + cut) / 2
        is_enough =
          with_withholding(draft.with_cut(entry, middle), entries).take_home >= protected_pay
        if is_enough { cut = middle } else { too_little = middle }
      }

      draft = with_withholding(draft.with_cut(entry, cut), entries)
    }
  }

  withholding = entries.first_where(entry => entry.deduction.kind is :withholding)
    else panic("every firm has withholding")
  draft.with_cut(
    withholding,
    min(draft.line(withholding).taken, max(protected_pay - draft.take_home, 0)),
  )
}
