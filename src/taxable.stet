// Finds each worker's taxable pay: their gross pay, less what their slip will take before tax.
//
// When pay is short, what's taken depends on the withholding, which depends on the taxable pay. So
// this tries withholding on some amount, and sees what taxable pay results. The answer is the least
// amount that results in itself. clerk.stet proves that each deduction then takes the most it can.
part proofs/taxable

import ./charges { Choice, Formula, chosen_charge, standard_charge, unpack }
import ./deductions { Account, collectable }
import ./money { Cents, Total, max_cents, max_total }
import ./payday { Timesheet, are_aligned }
import ./rules { Deduction, Rules, Taxation }
import ./totals { Totals }

// How much of an amount that's taken for a deduction is untaxed, if `paid` came before it.
pub spec fn untaxed_part(amount: Int, taxation: Taxation, paid: Int) -> Int {
  match taxation {
    :after_tax => 0
    :before_tax(none) => amount
    :before_tax(some(limit)) => min(amount, max(limit - paid, 0))
  }
}

// What a deduction would take if there were enough pay, and how much of that would be untaxed.
pub spec data Demand { wanted: Int, untaxed: Int }

pub spec fn demand_of(
  deduction: Deduction,
  choice: Choice,
  gross: Int,
  paid: Int,
  owed: Int,
) -> Demand {
  charge = chosen_charge(choice, standard_charge(deduction.formula, gross), gross)
  wanted = collectable(charge, deduction.ceiling, paid, owed)
  Demand { wanted, untaxed: untaxed_part(wanted, deduction.taxation, paid) }
}

// All that one worker's taxable pay depends on. `formula`, `choice` and `owed` are their
// withholding's, and there's a demand for each of the other deductions.
pub spec data Terms {
  gross: Int,
  protected_pay: Int,
  formula: Formula,
  choice: Choice,
  owed: Int,
  demands: List<Demand>,
}

pub spec fn Terms.are_valid(self) -> Bool {
  @gross >= 0
    and @protected_pay >= 0
    and @owed >= 0
    and every demand in @demands { 0 <= demand.untaxed <= demand.wanted }
}

pub spec fn Terms.withholding(self, trial: Int) -> Int {
  @owed + chosen_charge(@choice, standard_charge(@formula, trial), trial)
}

// The pay that's left above the protected amount, after withholding on `trial` and `count` demands.
pub spec fn Terms.spare(self, trial: Int, count: Int) -> Int {
  claim result >= 0

  if not 0 < count <= @demands.size { return max(@gross - @protected_pay - @withholding(trial), 0) }
  max(@spare(trial, count - 1) - @demands[count - 1].wanted, 0)
}

// What those demands took before tax.
pub spec fn Terms.untaxed(self, trial: Int, count: Int) -> Int {
  if not 0 < count <= @demands.size { return 0 }
  @untaxed(trial, count - 1) + min(@spare(trial, count - 1), @demands[count - 1].untaxed)
}

pub spec fn Terms.resulting(self, trial: Int) -> Int { @gross - @untaxed(trial, @demands.size) }

spec fn Terms.least_from(self, trial: Int) -> Int {
  claim trial <= result <= max(trial, @gross) and (result >= @gross or @resulting(result) <= result)
  claim every lower in trial..result { @resulting(lower) > lower }
  decreases max(@gross - trial, 0)

  if trial >= @gross or @resulting(trial) <= trial { trial } else { @least_from(trial + 1) }
}

pub spec fn Terms.taxable_pay(self) -> Int {
  opaque
  @least_from(0)
}

pub spec fn terms_in(firm: Rules, sheet: Timesheet, so_far: Totals, gross: Int, row: Int) -> Terms {
  require are_aligned(firm, sheet, so_far), 0 <= row < sheet.hours.size

  Terms {
    gross,
    protected_pay: firm.protected_pay,
    formula: firm.deductions[0].formula,
    choice: unpack(sheet.choices[0][row]),
    owed: so_far.accounts[0].owed[row],
    demands: range_list(1, firm.deductions.size).map(
      at => demand_of(
        firm.deductions[at],
        unpack(sheet.choices[at][row]),
        gross,
        so_far.accounts[at].paid[row],
        so_far.accounts[at].owed[row],
      )
    ),
  }
}

// A Demand for each worker. No slip can take more than `max_cents`, so they stop there.
data Demands { wanted: List<Cents>, untaxed: List<Cents> } where untaxed.size == wanted.size

spec fn Demands.has(self, row: Int, demand: Demand) -> Bool {
  0 <= row < @wanted.size
    and @wanted[row] == min(demand.wanted, max_cents)
    and @untaxed[row] == min(demand.untaxed, max_cents)
}

pub fn calculate(firm: Rules, sheet: Timesheet, so_far: Totals, gross: [Cents]) -> List<Cents> {
  require are_aligned(firm, sheet, so_far), gross.size == sheet.hours.size
  proved require so_far.are_within_limits()
  claim never panics
  claim terminates
  claim result.size == gross.size
  claim every row, pay in result {
    pay == terms_in(firm, sheet, so_far, gross[row], row).taxable_pay()
  }

  spec all = range_list(0, gross.size).map(row => terms_in(firm, sheet, so_far, gross[row], row))
  prove every row, terms in all {
    terms.are_valid() and 0 <= terms.taxable_pay() <= gross[row]
  } by {
    terms_are_valid(firm, sheet, so_far, gross[row], row)
  }

  if not firm.has_before_tax() {
    prove every row, terms in all { terms.taxable_pay() == gross[row] } by { is_all_taxed(terms) }
    return copy gross
  }

  var demands = List<Demands>()
  for at in 1..firm.deductions.size {
    invariant demands.size == at - 1 and every done, listed in demands {
      listed.wanted.size == gross.size
        and every row, terms in all { listed.has(row, terms.demands[done]) }
    }

    deduction = firm.deductions[at]
    charged = charges.calculate(gross, deduction.formula, sheet.choices[at])
    demands.push(demands_for(charged, deduction, so_far.accounts[at]))
  }

  // A trial's result lies between it and the answer, so each round at least halves every range.
  var low: List<Cents> = List.filled(gross.size, 0), high = copy gross, widest: Cents = max_cents
  while widest > 0 {
    invariant low.size == gross.size and high.size == gross.size and every row, terms in all {
      low[row] <= terms.taxable_pay() <= high[row] <= low[row] + widest
    }

    decreases widest

    trial = halfway(low, high)
    charged = charges.calculate(trial, firm.deductions[0].formula, sheet.choices[0])
    var spare = spare_after(gross, charged, so_far.accounts[0].owed, firm.protected_pay)
    var resulting = copy gross
    for count, next in demands {
      invariant spare.size == gross.size
        and resulting.size == gross.size
        and every row, terms in all {
          spare[row] == terms.spare(trial[row], count)
            and resulting[row] == gross[row] - terms.untaxed(trial[row], count)
            and spare[row] <= resulting[row]
        }

      meet(next, edit spare, edit resulting)
    }

    prove every row, terms in all {
      if trial[row] < terms.taxable_pay() {
        trial[row] < resulting[row] <= terms.taxable_pay()
      } else {
        terms.taxable_pay() <= resulting[row] <= trial[row]
      }
    } by {
      moves_toward_the_answer(terms, trial[row])
    }

    widest = narrow(trial, resulting, edit low, edit high)
  }

  high
}

simd fn demands_for(charged: [Cents], deduction: Deduction, account: Account) -> Demands {
  require account.paid.size == charged.size
  proved require every owed in account.owed { owed <= max_total }
  claim never panics
  claim result.wanted.size == charged.size
  claim every i, charge in charged {
    full = collectable(charge, deduction.ceiling, account.paid[i], account.owed[i])
    result.has(i, Demand {
      wanted: full,
      untaxed: untaxed_part(full, deduction.taxation, account.paid[i]),
    })
  }

  var wanted = List<Cents>()
  for i, charge in charged { wanted.push(u32(min(account.owed[i] + charge, max_cents))) }
  if deduction.ceiling is some(ceiling) { keep_within(ceiling, account.paid, edit wanted) }
  var untaxed = copy wanted
  match deduction.taxation {
    :after_tax => untaxed.fill(0)
    :before_tax(none) => {}
    :before_tax(some(limit)) => keep_within(limit, account.paid, edit untaxed)
  }

  Demands { wanted, untaxed }
}

inline fn keep_within(limit: Total, paid: [Total], edit amounts: [Cents]) {
  require paid.size == amounts.size
  claim every i, amount in amounts { amount == min((old amounts)[i], max(limit - paid[i], 0)) }

  for i, edit amount in amounts { amount = u32(min(Int(amount), max(limit - paid[i], 0))) }
}

simd fn halfway(low: [Cents], high: [Cents]) -> List<Cents> {
  require high.size == low.size
  proved require every i in 0..low.size { low[i] <= high[i] }
  claim never panics
  claim result.size == low.size
  claim every i, middle in result { middle == (low[i] + high[i]) / 2 }

  var middles = List<Cents>()
  for i, bottom in low { middles.push(bottom + (high[i] - bottom) / 2) }
  middles
}

// The pay above the protected amount, once today's withholding and what was owed have been taken.
simd fn spare_after(
  gross: [Cents],
  charged: [Cents],
  owed: [Total],
  protected_pay: Cents,
) -> List<Cents> {
  require charged.size == gross.size, owed.size == gross.size
  claim never panics
  claim result.size == gross.size
  claim every i, pay in gross {
    result[i] == max(pay - protected_pay - charged[i] - owed[i], 0)
  }

  var spare = List<Cents>()
  for i, pay in gross {
    above = pay - min(pay, protected_pay)
    after_today = above - min(above, charged[i])
    spare.push(after_today - u32(min(Int(after_today), owed[i])))
  }

  spare
}

// Takes one deduction from what's `spare`, and its untaxed part from the `taxable` pay.
simd fn meet(demands: Demands, edit spare: [Cents], edit taxable: [Cents]) {
  require spare.size == demands.wanted.size, taxable.size == spare.size
  proved require every i in 0..spare.size { spare[i] <= taxable[i] }
  claim never panics
  claim every i, before in old spare {
    spare[i] == max(before - demands.wanted[i], 0)
      and taxable[i] == (old taxable)[i] - min(before, demands.untaxed[i])
  }

  for i, wanted in demands.wanted {
    taxable[i] -= min(spare[i], demands.untaxed[i])
    spare[i] -= min(spare[i], wanted)
  }
}

// Moves the end of each range that's on the trial's side of the answer. Returns the widest range.
simd fn narrow(trial: [Cents], resulting: [Cents], edit low: [Cents], edit high: [Cents]) -> Cents {
  require resulting.size == trial.size, low.size == trial.size, high.size == trial.size
  proved require every i in 0..trial.size { low[i] <= resulting[i] <= high[i] }
  claim never panics
  claim every i, pay in resulting {
    if pay <= trial[i] {
      low[i] == (old low)[i] and high[i] == pay
    } else {
      low[i] == pay and high[i] == (old high)[i]
    }
  }

  claim every i in 0..trial.size { high[i] - low[i] <= result }
  claim result == 0 or any i in 0..trial.size { high[i] - low[i] == result }

  var widest: Cents = 0
  for i, pay in resulting {
    (bottom, top) = if pay <= trial[i] { (low[i], pay) } else { (pay, high[i]) }
    low[i] = bottom
    high[i] = top
    widest = max(widest, top - bottom)
  }

  widest
}
