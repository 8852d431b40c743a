// One worker's lines in the three files, as a clerk would work them out. It's only for proofs.
//
// reports.stet proves that each file has these lines, however the workers are batched. So the rules
// at the end of this module hold of what's written, and the files agree with each other.
part proofs/clerk

import ./bands { weighed }
import ./charges { Choice, chosen_charge, standard_charge }
import ./deductions { collectable, due }
import ./earnings { plain_time }
import ./money { nearest_cent }
import ./payday { Slips, deducted }
import ./rules { Rules }
import ./taxable { Terms, demand_of, untaxed_part }
import ./totals { Balance, Totals, Year }
import ./workforce { Batch, Worker }

pub spec fn base_pay(worker: Worker) -> Int {
  nearest_cent(worker.entry.hours * plain_time * worker.entry.rate)
}

pub spec fn premium(firm: Rules, worker: Worker) -> Int {
  nearest_cent(weighed(firm.overtime, worker.entry.hours) * worker.entry.rate)
}

pub spec fn gross(firm: Rules, worker: Worker) -> Int {
  opaque
  base_pay(worker) + premium(firm, worker)
}

// From here on, `at` is a deduction's position in the rules, where withholding comes first.
const withholding = 0

pub spec fn paid(worker: Worker, at: Int) -> Int { worker.so_far.accounts.get(at)?.paid else 0 }

pub spec fn owed(worker: Worker, at: Int) -> Int { worker.so_far.accounts.get(at)?.owed else 0 }

spec fn choice(worker: Worker, at: Int) -> Choice {
  code = worker.entry.choices.get(at) else 0
  if 0 <= code <= charges.last_code { charges.unpack(u32(code)) } else { :standard }
}

spec fn terms(firm: Rules, worker: Worker) -> Terms {
  Terms {
    gross: gross(firm, worker),
    protected_pay: firm.protected_pay,
    formula: firm.deductions[withholding].formula,
    choice: choice(worker, withholding),
    owed: owed(worker, withholding),
    demands: range_list(1, firm.deductions.size).map(
      at => demand_of(
        firm.deductions[at],
        choice(worker, at),
        gross(firm, worker),
        paid(worker, at),
        owed(worker, at),
      )
    ),
  }
}

pub spec fn taxable_pay(firm: Rules, worker: Worker) -> Int {
  opaque
  terms(firm, worker).taxable_pay()
}

pub spec fn charge(firm: Rules, worker: Worker, at: Int) -> Int {
  opaque
  deduction = firm.deductions.get(at) else return 0
  pay = if deduction.kind is :withholding { taxable_pay(firm, worker) } else { gross(firm, worker) }
  chosen_charge(choice(worker, at), standard_charge(deduction.formula, pay), pay)
}

// What this deduction would take if there were enough pay.
spec fn wanted(firm: Rules, worker: Worker, at: Int) -> Int {
  deduction = firm.deductions.get(at) else return 0
  collectable(charge(firm, worker, at), deduction.ceiling, paid(worker, at), owed(worker, at))
}

// What it takes from the pay that's `left`.
spec fn taken_from(left: Int, firm: Rules, worker: Worker, at: Int) -> Int {
  min(wanted(firm, worker, at), max(left - firm.protected_pay, 0))
}

spec fn left_after(firm: Rules, worker: Worker, count: Int) -> Int {
  if count <= 0 { return gross(firm, worker) }
  left = left_after(firm, worker, count - 1)
  left - taken_from(left, firm, worker, count - 1)
}

pub spec fn taken(firm: Rules, worker: Worker, at: Int) -> Int {
  opaque
  taken_from(left_after(firm, worker, at), firm, worker, at)
}

pub spec fn postponed(firm: Rules, worker: Worker, at: Int) -> Int {
  opaque
  deduction = firm.deductions.get(at) else return 0
  due(charge(firm, worker, at), deduction.ceiling, paid(worker, at), owed(worker, at))
    - taken(firm, worker, at)
}

pub spec fn take_home(firm: Rules, worker: Worker) -> Int {
  opaque
  left_after(firm, worker, firm.deductions.size)
}

// How much of what this deduction took is untaxed.
spec fn untaxed(firm: Rules, worker: Worker, at: Int) -> Int {
  deduction = firm.deductions.get(at) else return 0
  untaxed_part(taken(firm, worker, at), deduction.taxation, paid(worker, at))
}

// What the deductions above this one took, apart from withholding, and how much of it is untaxed.
spec fn taken_above(firm: Rules, worker: Worker, at: Int) -> Int {
  range_list(1, at).sum(above => taken(firm, worker, above))
}

spec fn untaxed_above(firm: Rules, worker: Worker, at: Int) -> Int {
  range_list(1, at).sum(above => untaxed(firm, worker, above))
}

// The withholding that would be due on this taxable pay, with what's owed from earlier.
spec fn withholding_on(pay: Int, firm: Rules, worker: Worker) -> Int {
  owed(worker, withholding) + chosen_charge(
    choice(worker, withholding),
    standard_charge(firm.deductions[withholding].formula, pay),
    pay,
  )
}

// A line of slips.csv. `taken` has an amount for each deduction.
pub spec data Slip {
  hours: Int,
  rate: Int,
  base_pay: Int,
  premium: Int,
  gross: Int,
  taxable_pay: Int,
  taken: List<Int>,
  take_home: Int,
}

// In the order in which they're written.
pub spec fn Slip.amounts(self, has_taxable_pay: Bool) -> [Int] {
  [@hours, @rate, @base_pay, @premium, @gross]
    + (if has_taxable_pay { [@taxable_pay] } else { [] })
    + @taken
    + [@take_home]
}

pub spec fn slip_of(firm: Rules, worker: Worker) -> Slip {
  Slip {
    hours: worker.entry.hours,
    rate: worker.entry.rate,
    base_pay: base_pay(worker),
    premium: premium(firm, worker),
    gross: gross(firm, worker),
    taxable_pay: taxable_pay(firm, worker),
    taken: range_list(0, firm.deductions.size).map(at => taken(firm, worker, at)),
    take_home: take_home(firm, worker),
  }
}

// Their line of totals.csv.
pub spec fn new_totals(firm: Rules, worker: Worker) -> Year {
  Year {
    gross: worker.so_far.gross + gross(firm, worker),
    taxable_pay: worker.so_far.taxable_pay + taxable_pay(firm, worker),
    take_home: worker.so_far.take_home + take_home(firm, worker),
    accounts: range_list(0, firm.deductions.size).map(at => Balance {
      paid: paid(worker, at) + taken(firm, worker, at),
      owed: postponed(firm, worker, at),
    }),
  }
}

// A line of postponed.csv. There's one only if something is postponed.
pub spec data Postponement { due: Int, taken: Int, postponed: Int }

// In the order in which they're written.
pub spec fn Postponement.amounts(self) -> [Int] { [@due, @taken, @postponed] }

pub spec fn postponement(firm: Rules, worker: Worker, at: Int) -> Postponement {
  Postponement {
    due: taken(firm, worker, at) + postponed(firm, worker, at),
    taken: taken(firm, worker, at),
    postponed: postponed(firm, worker, at),
  }
}

// A row of the vector calculation has what the clerk works out.
pub spec fn agrees_with(slips: Slips, row: Int, firm: Rules, worker: Worker) -> Bool {
  0 <= row < slips.take_home.size
    and slips.earnings.base_pay[row] == base_pay(worker)
    and slips.earnings.overtime_premium[row] == premium(firm, worker)
    and slips.earnings.gross[row] == gross(firm, worker)
    and slips.taxable_pay[row] == taxable_pay(firm, worker)
    and slips.take_home[row] == take_home(firm, worker)
    and slips.lines.size == firm.deductions.size
    and every at, line in slips.lines {
      line.taken[row] == taken(firm, worker, at)
        and line.postponed[row] == postponed(firm, worker, at)
    }
}

// So a worker's slip doesn't depend on who else is in their batch.
pub proof fn agrees(firm: Rules, batch: Batch, slips: Slips, row: Int, worker: Worker) {
  require batch.can_be_paid(firm), batch.has(row, worker)
  require payday.are_slips_of(slips, firm, batch.sheet, batch.so_far)
  claim agrees_with(slips, row, firm, worker)

  has_the_same_terms(firm, batch, row, worker)
  takes_the_same(firm, batch, slips, row, worker, firm.deductions.size)
}

proof fn has_the_same_terms(firm: Rules, batch: Batch, row: Int, worker: Worker) {
  require batch.can_be_paid(firm), batch.has(row, worker)
  claim terms(firm, worker)
    == taxable.terms_in(firm, batch.sheet, batch.so_far, gross(firm, worker), row)
}

proof fn takes_the_same(
  firm: Rules,
  batch: Batch,
  slips: Slips,
  row: Int,
  worker: Worker,
  count: Int,
) {
  require batch.can_be_paid(firm), batch.has(row, worker), 0 <= count <= firm.deductions.size
  require payday.are_slips_of(slips, firm, batch.sheet, batch.so_far)
  require slips.earnings.gross[row] == gross(firm, worker)
  require slips.taxable_pay[row] == taxable_pay(firm, worker)
  claim left_after(firm, worker, count) == gross(firm, worker) - deducted(slips.lines[..count], row)
  claim every at in 0..count {
    slips.lines[at].taken[row] == taken(firm, worker, at)
      and slips.lines[at].postponed[row] == postponed(firm, worker, at)
  }

  if count > 0 {
    at = count - 1
    takes_the_same(firm, batch, slips, row, worker, at)

    // The line follows the same rule as the clerk, and starts from the same numbers.
    prove payday.follows_the_rules(
      firm, batch.sheet, batch.so_far, slips.earnings.gross, slips.taxable_pay, slips.lines, at,
      row,
    )
    prove paid(worker, at) == batch.so_far.accounts[at].paid[row]
      and owed(worker, at) == batch.so_far.accounts[at].owed[row]
    prove choice(worker, at) == charges.unpack(batch.sheet.choices[at][row])
  }
}

// The same goes for their new totals.
pub proof fn totals_agree(
  firm: Rules,
  batch: Batch,
  slips: Slips,
  after: Totals,
  row: Int,
  worker: Worker,
) {
  require batch.can_be_paid(firm), batch.has(row, worker), agrees_with(slips, row, firm, worker)
  require payday.has_moved(after, batch.so_far, slips)
  claim row < after.gross.size and after.year(row) == new_totals(firm, worker)
}

proof fn terms_are_valid(firm: Rules, worker: Worker) {
  require worker.is_valid(firm)
  claim terms(firm, worker).are_valid() and 0 <= taxable_pay(firm, worker) <= gross(firm, worker)

  bands.weight_is_limited(firm.overtime, firm.overtime.size, worker.entry.hours, money.million)
  pay = gross(firm, worker)
  prove every before, demand in terms(firm, worker).demands {
    0 <= demand.untaxed <= demand.wanted
  } by {
    at = before + 1
    taxable.demand_is_valid(
      firm.deductions[at],
      choice(worker, at),
      pay,
      paid(worker, at),
      owed(worker, at),
    )
  }
}

proof fn charge_is_never_negative(firm: Rules, worker: Worker, at: Int) {
  require worker.is_valid(firm)
  claim gross(firm, worker) >= 0 and charge(firm, worker, at) >= 0

  terms_are_valid(firm, worker)
}

proof fn pay_only_falls(firm: Rules, worker: Worker, fewer: Int, more: Int) {
  require worker.is_valid(firm), 0 <= fewer <= more
  claim min(left_after(firm, worker, fewer), firm.protected_pay)
    <= left_after(firm, worker, more)
    <= left_after(firm, worker, fewer)

  if fewer < more {
    pay_only_falls(firm, worker, fewer, more - 1)
    charge_is_never_negative(firm, worker, more - 1)
  }
}

// On a slip, gross pay is base pay plus the premium, and also the deductions plus take-home pay.
// Nothing on it is negative, and the protected amount is kept.
pub proof fn slip_adds_up(firm: Rules, worker: Worker) {
  require worker.is_valid(firm)

  spec slip = slip_of(firm, worker)
  claim slip.gross == slip.base_pay + slip.premium
  claim slip.gross == slip.taken.sum() + slip.take_home
  claim slip.gross >= 0 and slip.taxable_pay >= 0 and slip.take_home >= 0
  claim every amount in slip.taken { amount >= 0 }
  claim slip.take_home >= min(slip.gross, firm.protected_pay)

  count = firm.deductions.size
  charge_is_never_negative(firm, worker, 0)
  pay_only_falls(firm, worker, 0, count)
  prove every at in 0..count {
    0 <= slip.taken[at] == left_after(firm, worker, at) - left_after(firm, worker, at + 1)
  }

  prove every done in 0..=count {
    slip.taken[..done].sum() == gross(firm, worker) - left_after(firm, worker, done)
  }
}

// No total that's written has risen above its ceiling, and nothing that was owed is forgotten.
pub proof fn keeps_to_the_ceiling(firm: Rules, worker: Worker, at: Int) {
  require worker.is_valid(firm), 0 <= at < firm.deductions.size

  spec (before, after) = (worker.so_far.accounts[at], new_totals(firm, worker).accounts[at])
  spec added = (after.paid + after.owed) - (before.paid + before.owed)
  claim if firm.deductions[at].ceiling is some(ceiling) { after.paid <= max(ceiling, before.paid) }
  claim after.owed >= 0 and 0 <= added <= charge(firm, worker, at)

  charge_is_never_negative(firm, worker, at)
}

// All of today's charge is taken or postponed, unless what's paid and owed has reached the ceiling.
// Nothing is postponed that wouldn't fit under it.
pub proof fn drops_only_what_is_over(firm: Rules, worker: Worker, at: Int) {
  require worker.is_valid(firm), 0 <= at < firm.deductions.size

  spec before = paid(worker, at) + owed(worker, at)
  spec account = new_totals(firm, worker).accounts[at]
  spec after = account.paid + account.owed
  claim after == before + charge(firm, worker, at)
    or (firm.deductions[at].ceiling is some(ceiling) and after >= ceiling)
  claim if firm.deductions[at].ceiling is some(ceiling) { after <= max(ceiling, before) }
}

// The totals move by what's on the slip, and the postponed list has the same numbers as both.
pub proof fn files_agree(firm: Rules, worker: Worker, at: Int) {
  require worker.is_valid(firm), 0 <= at < firm.deductions.size

  spec (slip, before, after) = (slip_of(firm, worker), worker.so_far, new_totals(firm, worker))
  claim after.gross == before.gross + slip.gross
  claim after.taxable_pay == before.taxable_pay + slip.taxable_pay
  claim after.take_home == before.take_home + slip.take_home
  claim after.accounts[at].paid == before.accounts[at].paid + slip.taken[at]
  claim postponement(firm, worker, at) == Postponement {
    due: slip.taken[at] + after.accounts[at].owed,
    taken: slip.taken[at],
    postponed: after.accounts[at].owed,
  }
}

// A deduction that's under its ceiling is postponed only if the worker is left with exactly the
// protected amount, or all of their pay if that's less, and all that it outranks got nothing.
pub proof fn cuts_the_lowest_first(firm: Rules, worker: Worker, at: Int, other: Int) {
  require worker.is_valid(firm), 0 <= at < firm.deductions.size, 0 <= other < firm.deductions.size
  require postponed(firm, worker, at) > 0
  require if firm.deductions[at].ceiling is some(ceiling) {
    paid(worker, at) + taken(firm, worker, at) < ceiling
  }

  claim take_home(firm, worker) == min(gross(firm, worker), firm.protected_pay)
  claim if rules.outranks(firm.deductions[at], firm.deductions[other]) {
    taken(firm, worker, other) == 0
  }

  charge_is_never_negative(firm, worker, at)
  pay_only_falls(firm, worker, at + 1, firm.deductions.size)
  pay_only_falls(firm, worker, 0, firm.deductions.size)
  if other > at { pay_only_falls(firm, worker, at + 1, other) }
}

// The slip's taxable pay is its gross pay less what it took before tax, and that's what it's taxed
// on.
pub proof fn taxes_what_is_left(firm: Rules, worker: Worker) {
  require worker.is_valid(firm)

  spec slip = slip_of(firm, worker)
  claim slip.taxable_pay == slip.gross - untaxed_above(firm, worker, firm.deductions.size)
  claim slip.taken[withholding] + postponed(firm, worker, withholding)
    == withholding_on(slip.taxable_pay, firm, worker)

  terms_are_valid(firm, worker)
  taxable.results_in_itself(terms(firm, worker))
  follows_the_terms(firm, worker, firm.deductions.size)
}

// If `earlier` went untaxed this year, and that was within the limit and what had been paid, then
// so is the year's new untaxed total. Nothing is taxed while the limit has room for it.
pub proof fn keeps_to_the_limit(firm: Rules, worker: Worker, at: Int, earlier: Int) {
  require worker.is_valid(firm), 0 <= at < firm.deductions.size

  spec (today, paid_now) = (untaxed(firm, worker, at), new_totals(firm, worker).accounts[at].paid)
  claim match firm.deductions[at].taxation {
    :after_tax => today == 0
    :before_tax(none) => today == taken(firm, worker, at)
    :before_tax(some(limit)) => today == min(paid_now, limit) - min(paid(worker, at), limit)
      and if earlier <= min(paid(worker, at), limit) { earlier + today <= min(paid_now, limit) }
  }

  charge_is_never_negative(firm, worker, at)
}

// The first deduction to be cut couldn't have taken any `more`, even with the tax that would save.
pub proof fn takes_the_most(firm: Rules, worker: Worker, at: Int, more: Int) {
  require worker.is_valid(firm), 0 < at < firm.deductions.size
  require every above in 1..at { taken(firm, worker, above) == wanted(firm, worker, above) }
  require taken(firm, worker, at) < more <= wanted(firm, worker, at)

  spec before_withholding = gross(firm, worker) - taken_above(firm, worker, at) - more
  spec pay = gross(firm, worker)
    - untaxed_above(firm, worker, at)
    - untaxed_part(more, firm.deductions[at].taxation, paid(worker, at))
  claim before_withholding < 0
    or before_withholding - withholding_on(pay, firm, worker) < firm.protected_pay

  given = terms(firm, worker)
  terms_are_valid(firm, worker)
  untaxes_only_what_is_taken(firm, worker, at)
  if before_withholding >= 0
      and before_withholding - withholding_on(pay, firm, worker) >= firm.protected_pay {
    meets_all_above(firm, worker, pay, at)
    taxable.untaxed_only_grows(given, pay, at, given.demands.size)
    prove given.resulting(pay) <= pay

    // If it fitted, the search wouldn't have settled on any more taxable pay than that. So there
    // would have been as much to spare, and it would have been taken.
    taxable.moves_toward_the_answer(given, pay)
    taxable.more_tax_leaves_less(given, taxable_pay(firm, worker), pay, at - 1)
    follows_the_terms(firm, worker, at)
  }
}

// Withholding is cut just if it wouldn't fit with nothing else taken, and then all pay is taxable.
pub proof fn cuts_withholding_as_if_alone(firm: Rules, worker: Worker) {
  require worker.is_valid(firm)

  spec pay = gross(firm, worker)
  claim (postponed(firm, worker, withholding) > 0)
    == (withholding_on(pay, firm, worker) > max(pay - firm.protected_pay, 0))
  claim if postponed(firm, worker, withholding) > 0 { taxable_pay(firm, worker) == pay }

  given = terms(firm, worker)
  terms_are_valid(firm, worker)
  taxable.results_in_itself(given)
  taxable.takes_only_what_is_spare(given, taxable_pay(firm, worker), given.demands.size)
  charges.rises_slowly(given.choice, given.formula, taxable_pay(firm, worker), pay)
}
