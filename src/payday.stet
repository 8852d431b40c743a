// Runs the steps of a payday in order, each across all the workers.
import ./charges { PackedChoice, chosen_charge, standard_charge, unpack }
import ./deductions { Line, collectable, due }
import ./earnings { Earnings }
import ./money { Cents, Hours, Rate }
import ./rules { Rules, outranks }
import ./totals { Totals }

// A row for each worker who's being paid. `choices` has a column for each deduction.
pub data Timesheet { hours: List<Hours>, rates: List<Rate>, choices: List<List<PackedChoice>> }
  where rates.size == hours.size, every column in choices { column.size == hours.size }

// A row for each of the timesheet's, and a line for each deduction.
pub data Slips { earnings: Earnings, lines: List<Line>, take_home: List<Cents> }
  where take_home.size == earnings.gross.size,
    every line in lines { line.taken.size == take_home.size }

// The totals' first rows belong to the timesheet's workers, in the same order.
pub fn are_aligned(firm: Rules, sheet: Timesheet, so_far: Totals) -> Bool {
  sheet.choices.size == firm.deductions.size
    and so_far.accounts.size == firm.deductions.size
    and so_far.gross.size >= sheet.hours.size
}

pub fn calculate(firm: Rules, sheet: Timesheet, so_far: Totals) -> Slips {
  require are_aligned(firm, sheet, so_far)

  earned = earnings.calculate(sheet.hours, sheet.rates, firm.overtime)
  var left = copy earned.gross, lines = List<Line>()
  for at, deduction in firm.deductions {
    charged = charges.calculate(earned.gross, deduction.formula, sheet.choices[at])
    account = so_far.accounts[at]
    lines.push(
      deductions.deduct(charged, deduction.ceiling, account, firm.protected_pay, edit left)
    )
  }

  Slips { earnings: earned, lines, take_home: left }
}
