// Runs the steps of a payday in order, each across all the workers.
import ./charges { PackedChoice, chosen_charge, standard_charge, unpack }
import ./deductions { Account, Line, collectable, due }
import ./earnings { Earnings }
import ./money { Cents, Hours, Rate }
import ./rules { Deduction, Rules, outranks }
import ./taxable
import ./totals { Totals, has_added, has_posted }

// A row for each worker who's being paid. `choices` has a column for each deduction.
pub data Timesheet { hours: List<Hours>, rates: List<Rate>, choices: List<List<PackedChoice>> }
  where rates.size == hours.size, every column in choices { column.size == hours.size }

// A row for each of the timesheet's, and a line for each deduction.
pub data Slips {
  earnings: Earnings,
  taxable_pay: List<Cents>,
  lines: List<Line>,
  take_home: List<Cents>,
}
  where take_home.size == earnings.gross.size,
    taxable_pay.size == take_home.size,
    every line in lines { line.taken.size == take_home.size }

// The totals are those of the timesheet's workers, in the same order.
pub fn are_aligned(firm: Rules, sheet: Timesheet, so_far: Totals) -> Bool {
  sheet.choices.size == firm.deductions.size
    and so_far.accounts.size == firm.deductions.size
    and so_far.gross.size == sheet.hours.size
}

// All that these lines take from one worker.
pub spec fn deducted(lines: [Line], row: Int) -> Int {
  lines.sum(line => line.taken.get(row) else 0)
}

// A line takes what it can collect from the pay that the lines above it leave over the protected
// amount, and postpones the rest of what's due. Only withholding is charged on taxable pay.
pub spec fn follows_the_rules(
  firm: Rules,
  sheet: Timesheet,
  so_far: Totals,
  gross: [Cents],
  taxable_pay: [Cents],
  lines: [Line],
  at: Int,
  row: Int,
) -> Bool {
  deduction = firm.deductions[at]
  pay = if deduction.kind is :withholding { taxable_pay[row] } else { gross[row] }
  charge =
    chosen_charge(unpack(sheet.choices[at][row]), standard_charge(deduction.formula, pay), pay)
  paid = so_far.accounts[at].paid[row]
  owed = so_far.accounts[at].owed[row]
  spare = max(gross[row] - deducted(lines[..at], row) - firm.protected_pay, 0)
  taken = lines[at].taken[row]
  taken == min(collectable(charge, deduction.ceiling, paid, owed), spare)
    and taken + lines[at].postponed[row] == due(charge, deduction.ceiling, paid, owed)
}

pub spec fn are_slips_of(slips: Slips, firm: Rules, sheet: Timesheet, so_far: Totals) -> Bool {
  are_aligned(firm, sheet, so_far)
    and slips.take_home.size == sheet.hours.size
    and slips.lines.size == firm.deductions.size
    and earnings.are_right(slips.earnings, sheet.hours, sheet.rates, firm.overtime)
    and (every row, pay in slips.taxable_pay {
      pay == taxable.terms_in(firm, sheet, so_far, slips.earnings.gross[row], row).taxable_pay()
    })
    and (every at in 0..slips.lines.size {
      every row in 0..sheet.hours.size {
        follows_the_rules(
          firm, sheet, so_far, slips.earnings.gross, slips.taxable_pay, slips.lines, at, row,
        )
      }
    })
    and every row in 0..sheet.hours.size {
      slips.take_home[row] == slips.earnings.gross[row] - deducted(slips.lines, row)
    }
}

// Some of the deduction was postponed, and not because it had reached its ceiling.
spec fn is_cut(deduction: Deduction, account: Account, line: Line, row: Int) -> Bool {
  line.postponed[row] > 0
    and if deduction.ceiling is some(ceiling) { account.paid[row] + line.taken[row] < ceiling }
}

pub fn calculate(firm: Rules, sheet: Timesheet, so_far: Totals) -> Slips {
  require are_aligned(firm, sheet, so_far)
  proved require so_far.are_within_limits()
  claim never panics
  claim terminates
  claim are_slips_of(result, firm, sheet, so_far)
  claim every line in result.lines {
    every amount in line.postponed { amount <= money.max_total + money.max_cents }
  }

  // Every slip adds up.
  claim every row in 0..sheet.hours.size {
    result.earnings.gross[row] == result.take_home[row] + deducted(result.lines, row)
  }

  // Nobody takes home less than the protected amount, unless they earned less.
  claim every row in 0..sheet.hours.size {
    result.take_home[row] >= min(result.earnings.gross[row], firm.protected_pay)
  }

  // Nothing is taken above a ceiling.
  claim every at in 0..result.lines.size {
    every row in 0..sheet.hours.size {
      if firm.deductions[at].ceiling is some(ceiling) and result.lines[at].taken[row] > 0 {
        so_far.accounts[at].paid[row] + result.lines[at].taken[row] <= ceiling
      }
    }
  }

  // A deduction is cut only when there's no pay to spare, and all that it outranks got nothing.
  claim every at in 0..result.lines.size {
    every row in 0..sheet.hours.size {
      if is_cut(firm.deductions[at], so_far.accounts[at], result.lines[at], row) {
        result.take_home[row] <= firm.protected_pay and every other in 0..result.lines.size {
          if outranks(firm.deductions[at], firm.deductions[other]) {
            result.lines[other].taken[row] == 0
          }
        }
      }
    }
  }

  // What was owed is either taken or still owed.
  claim every at in 0..result.lines.size {
    every row in 0..sheet.hours.size {
      result.lines[at].taken[row] + result.lines[at].postponed[row] >= so_far.accounts[at].owed[row]
    }
  }

  earned = earnings.calculate(sheet.hours, sheet.rates, firm.overtime)
  taxable_pay = taxable.calculate(firm, sheet, so_far, earned.gross)
  var left = copy earned.gross, lines = List<Line>()
  for at, deduction in firm.deductions {
    invariant lines.size == at and left.size == sheet.hours.size

    // Every cent is either deducted or left, and what's left is never below the protected amount.
    invariant every row in 0..left.size {
      earned.gross[row] == left[row] + deducted(lines, row)
        and left[row] >= min(earned.gross[row], firm.protected_pay)
    }

    // A cut leaves no pay to spare, which is why every later line takes nothing.
    invariant every done in 0..at {
      every row in 0..left.size {
        if is_cut(firm.deductions[done], so_far.accounts[done], lines[done], row) {
          left[row] <= firm.protected_pay
            and every later in done + 1..at { lines[later].taken[row] == 0 }
        }
      }
    }

    pay = if deduction.kind is :withholding { taxable_pay } else { earned.gross }
    charged = charges.calculate(pay, deduction.formula, sheet.choices[at])
    account = so_far.accounts[at]
    line = deductions.deduct(charged, deduction.ceiling, account, firm.protected_pay, edit left)
    lines.push(line)
  }

  Slips { earnings: earned, taxable_pay, lines, take_home: left }
}

// The totals have moved by just what's on the slips.
pub spec fn has_moved(after: Totals, so_far: Totals, slips: Slips) -> Bool {
  has_added(after.gross, so_far.gross, slips.earnings.gross)
    and has_added(after.taxable_pay, so_far.taxable_pay, slips.taxable_pay)
    and has_added(after.take_home, so_far.take_home, slips.take_home)
    and after.accounts.size == so_far.accounts.size == slips.lines.size
    and every at in 0..slips.lines.size {
      has_posted(after.accounts[at], so_far.accounts[at], slips.lines[at])
    }
}

fn totals_after(so_far: Totals, slips: Slips) -> Totals {
  require slips.lines.size == so_far.accounts.size, slips.take_home.size == so_far.gross.size
  proved require so_far.are_within_limits()
  claim never panics
  claim terminates
  claim has_moved(result, so_far, slips)

  Totals {
    gross: totals.plus(so_far.gross, slips.earnings.gross),
    taxable_pay: totals.plus(so_far.taxable_pay, slips.taxable_pay),
    take_home: totals.plus(so_far.take_home, slips.take_home),
    accounts: List.filled_by(
      slips.lines.size,
      at => totals.post(so_far.accounts[at], slips.lines[at]),
    ),
  }
}

pub data Outcome { slips: Slips, year_to_date: Totals }

pub fn run(firm: Rules, sheet: Timesheet, so_far: Totals) -> Outcome {
  require are_aligned(firm, sheet, so_far)
  proved require so_far.are_within_limits()
  claim never panics
  claim terminates
  claim result.slips == calculate(firm, sheet, so_far)
  claim are_slips_of(result.slips, firm, sheet, so_far)
  claim has_moved(result.year_to_date, so_far, result.slips)

  // No yearly total rises above its ceiling.
  claim every at in 0..firm.deductions.size {
    every row in 0..so_far.gross.size {
      if firm.deductions[at].ceiling is some(ceiling) {
        result.year_to_date.accounts[at].paid[row] <= max(ceiling, so_far.accounts[at].paid[row])
      }
    }
  }

  slips = calculate(firm, sheet, so_far)
  year_to_date = totals_after(so_far, slips)
  Outcome { slips, year_to_date }
}
