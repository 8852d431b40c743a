// Runs the steps of a payday in order, each across all the workers.
//
// The claims here only say what each step works out. The rules that follow from that, such as the
// ceilings and the order of cuts, are in clerk.stet, which proves them of the written lines.
import ./charges { PackedChoice, chosen_charge, standard_charge, unpack }
import ./deductions { Line, collectable, due }
import ./earnings { Earnings }
import ./money { Cents, Hours, Rate }
import ./rules { Rules }
import ./taxable
import ./totals { Totals, has_added, has_posted }

// A row for each worker who's being paid. `choices` has a column for each deduction.
pub data Timesheet { hours: List<Hours>, rates: List<Rate>, choices: List<List<PackedChoice>> }
  where rates.size == hours.size, every column in choices { column.size == hours.size }

// A row for each of the timesheet's, and a line for each deduction.
pub data Slips {
  earnings: Earnings,
  taxable_pay: List<Cents>,
  lines: List<Line>,
  take_home: List<Cents>,
}
  where take_home.size == earnings.gross.size,
    taxable_pay.size == take_home.size,
    every line in lines { line.taken.size == take_home.size }

// The totals are those of the timesheet's workers, in the same order.
pub fn are_aligned(firm: Rules, sheet: Timesheet, so_far: Totals) -> Bool {
  sheet.choices.size == firm.deductions.size
    and so_far.accounts.size == firm.deductions.size
    and so_far.gross.size == sheet.hours.size
}

// All that these lines take from one worker.
pub spec fn deducted(lines: [Line], row: Int) -> Int {
  lines.sum(line => line.taken.get(row) else 0)
}

// A line takes what it can collect from the pay that the lines above it leave over the protected
// amount, and postpones the rest of what's due. Only withholding is charged on taxable pay.
pub spec fn follows_the_rules(
  firm: Rules,
  sheet: Timesheet,
  so_far: Totals,
  gross: [Cents],
  taxable_pay: [Cents],
  lines: [Line],
  at: Int,
  row: Int,
) -> Bool {
  deduction = firm.deductions[at]
  pay = if deduction.kind is :withholding { taxable_pay[row] } else { gross[row] }
  charge =
    chosen_charge(unpack(sheet.choices[at][row]), standard_charge(deduction.formula, pay), pay)
  paid = so_far.accounts[at].paid[row]
  owed = so_far.accounts[at].owed[row]
  spare = max(gross[row] - deducted(lines[..at], row) - firm.protected_pay, 0)
  taken = lines[at].taken[row]
  taken == min(collectable(charge, deduction.ceiling, paid, owed), spare)
    and taken + lines[at].postponed[row] == due(charge, deduction.ceiling, paid, owed)
}

pub spec fn are_slips_of(slips: Slips, firm: Rules, sheet: Timesheet, so_far: Totals) -> Bool {
  are_aligned(firm, sheet, so_far)
    and slips.take_home.size == sheet.hours.size
    and slips.lines.size == firm.deductions.size
    and earnings.are_right(slips.earnings, sheet.hours, sheet.rates, firm.overtime)
    and (every row, pay in slips.taxable_pay {
      pay == taxable.terms_in(firm, sheet, so_far, slips.earnings.gross[row], row).taxable_pay()
    })
    and (every at in 0..slips.lines.size {
      every row in 0..sheet.hours.size {
        follows_the_rules(
          firm, sheet, so_far, slips.earnings.gross, slips.taxable_pay, slips.lines, at, row,
        )
      }
    })
    and every row in 0..sheet.hours.size {
      slips.take_home[row] == slips.earnings.gross[row] - deducted(slips.lines, row)
    }
}

pub fn calculate(firm: Rules, sheet: Timesheet, so_far: Totals) -> Slips {
  require are_aligned(firm, sheet, so_far)
  proved require so_far.are_within_limits()
  claim never panics
  claim terminates
  claim are_slips_of(result, firm, sheet, so_far)
  claim every line in result.lines {
    every amount in line.postponed { amount <= money.max_total + money.max_cents }
  }

  earned = earnings.calculate(sheet.hours, sheet.rates, firm.overtime)
  taxable_pay = taxable.calculate(firm, sheet, so_far, earned.gross)
  var left = copy earned.gross, lines = List<Line>()
  for at, deduction in firm.deductions {
    invariant lines.size == at and left.size == sheet.hours.size

    // Every cent is either deducted or left.
    invariant every row in 0..left.size { earned.gross[row] == left[row] + deducted(lines, row) }

    pay = if deduction.kind is :withholding { taxable_pay } else { earned.gross }
    charged = charges.calculate(pay, deduction.formula, sheet.choices[at])
    account = so_far.accounts[at]
    line = deductions.deduct(charged, deduction.ceiling, account, firm.protected_pay, edit left)
    lines.push(line)
  }

  Slips { earnings: earned, taxable_pay, lines, take_home: left }
}

// The totals have moved by just what's on the slips.
pub spec fn has_moved(after: Totals, so_far: Totals, slips: Slips) -> Bool {
  has_added(after.gross, so_far.gross, slips.earnings.gross)
    and has_added(after.taxable_pay, so_far.taxable_pay, slips.taxable_pay)
    and has_added(after.take_home, so_far.take_home, slips.take_home)
    and after.accounts.size == so_far.accounts.size == slips.lines.size
    and every at in 0..slips.lines.size {
      has_posted(after.accounts[at], so_far.accounts[at], slips.lines[at])
    }
}

pub fn totals_after(so_far: Totals, slips: Slips) -> Totals {
  require slips.lines.size == so_far.accounts.size, slips.take_home.size == so_far.gross.size
  proved require so_far.are_within_limits()
  claim never panics
  claim terminates
  claim has_moved(result, so_far, slips)

  Totals {
    gross: totals.plus(so_far.gross, slips.earnings.gross),
    taxable_pay: totals.plus(so_far.taxable_pay, slips.taxable_pay),
    take_home: totals.plus(so_far.take_home, slips.take_home),
    accounts: List.filled_by(
      slips.lines.size,
      at => totals.post(so_far.accounts[at], slips.lines[at]),
    ),
  }
}
