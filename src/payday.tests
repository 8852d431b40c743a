import sim
import ./bands { Band, Bands }
import ./charges { Choice, Formula }
import ./deductions { Account }
import ./money { max_cents, max_hours, max_rate, million }
import ./plain
import ./rules { Deduction, Kind }

fn fixed(name: Str, kind: Kind, priority: Int, amount: Cents) -> Deduction {
  Deduction { name, kind, priority, ceiling: none, formula: :fixed(amount) }
}

// Pays a new worker for one hour, and says what was taken, in the order of the slip.
fn taken_from(pay: Rate, firm: Rules) -> Text {
  sheet = Timesheet {
    hours: [1_00],
    rates: [pay],
    choices: firm.deductions.map(_ => [charges.pack(:standard)]),
  }

  accounts = firm.deductions.map(_ => Account { paid: [0], owed: [0] })
  slips = calculate(firm, sheet, Totals { gross: [0], taxable_pay: [0], take_home: [0], accounts })
  var text = ""
  for at, line in slips.lines { text.add("{firm.deductions[at].name} {line.taken[0]}, ") }
  "{text}home {slips.take_home[0]}"
}

test "the lowest-priority optional deduction is cut first, and withholding last" {
  firm = Rules(100, [], :fixed(10), [
    fixed("gym", :optional, 2, 10),
    fixed("court", :mandatory, 9, 10),
    fixed("pension", :optional, 1, 10),
  ])

  expect taken_from(141, firm) == "withholding 10, court 10, pension 10, gym 10, home 101"
  expect taken_from(139, firm) == "withholding 10, court 10, pension 10, gym 9, home 100"
  expect taken_from(125, firm) == "withholding 10, court 10, pension 5, gym 0, home 100"
  expect taken_from(115, firm) == "withholding 10, court 5, pension 0, gym 0, home 100"
  expect taken_from(105, firm) == "withholding 5, court 0, pension 0, gym 0, home 100"
  expect taken_from(95, firm) == "withholding 0, court 0, pension 0, gym 0, home 95"
}

// Mostly a number of an everyday size, so that ceilings and protected pay matter, and sometimes an
// extreme.
fn any_number(usual: Int, most: Int) -> Int {
  match Sim.below(12) {
    0 => 0
    1 => most
    2 => Sim.below(most + 1)
    else => Sim.below(usual + 1)
  }
}

fn any_cents(usual: Int) -> Cents { u32(any_number(usual, max_cents)) }

fn any_share() -> money.Share { u32(any_number(200_000, million)) }

fn any_bands(usual_start: Int, last_start: Int, usual_factor: Int, most_factor: Int) -> Bands {
  var starts = List.filled_by(Sim.below(5), _ => any_number(usual_start, last_start)).sorted()
  starts.dedup()
  starts.map(start => Band {
    above: u32(start),
    factor: u32(any_number(usual_factor, most_factor)),
  })
}

fn any_formula() -> Formula {
  match Sim.below(2) {
    0 => :fixed(any_cents(200_00))
    else => :banded(any_bands(1_000_00, max_cents, 200_000, million))
  }
}

fn any_deduction(number: Int) -> Deduction {
  ceiling: money.Total? = if Sim.below(2) == 0 { none } else { any_number(1_000_00, 1 << 50) }
  Deduction {
    name: "deduction {number}",
    kind: sim.one_of([Kind.mandatory, Kind.optional]),
    priority: Sim.below(5) * 10 + number,
    ceiling,
    formula: any_formula(),
    taxation: sim.one_of([
      rules.Taxation.after_tax,
      :before_tax(none),
      :before_tax(any_number(1_000_00, 1 << 50)),
    ]),
  }
}

fn any_choice() -> Choice {
  match Sim.below(4) {
    0 => :share(any_share())
    1 => :fixed(any_cents(200_00))
    else => :standard
  }
}

fn any_totals(rows: Int, usual: Int) -> List<money.Total> {
  List.filled_by(rows, _ => money.Total(any_number(usual, 1 << 50)))
}

data Payday { firm: Rules, sheet: Timesheet, choices: List<List<Choice>>, so_far: Totals }

fn any_payday(workers: Int) -> Payday {
  overtime = any_bands(60_00, max_hours, 10_000, 40_000)
  firm =
    Rules(any_cents(500_00), overtime, any_formula(), List.filled_by(Sim.below(7), any_deduction))
  choices = firm.deductions.map(_ => List.filled_by(workers, _ => any_choice()))
  sheet = Timesheet {
    hours: List.filled_by(workers, _ => Hours(u32(any_number(70_00, max_hours)))),
    rates: List.filled_by(workers, _ => Rate(u32(any_number(40_00, max_rate)))),
    choices: choices.map(column => column.map(charges.pack)),
  }

  so_far = Totals {
    gross: any_totals(workers, 50_000_00),
    taxable_pay: any_totals(workers, 50_000_00),
    take_home: any_totals(workers, 50_000_00),
    accounts: firm.deductions.map(_ => Account {
      paid: any_totals(workers, 800_00),
      owed: any_totals(workers, 50_00),
    }),
  }

  Payday { firm, sheet, choices, so_far }
}

fn Payday.plain_slip(self, row: Int) -> plain.Slip {
  entries = List.filled_by(@firm.deductions.size, at => plain.Entry {
    deduction: @firm.deductions[at],
    choice: @choices[at][row],
    paid: @so_far.accounts[at].paid[row],
    owed: @so_far.accounts[at].owed[row],
  })

  plain.slip(@sheet.hours[row], @sheet.rates[row], @firm.overtime, @firm.protected_pay, entries)
}

fn Slips.row(self, row: Int, firm: Rules) -> plain.Slip {
  var lines = Map<Text, plain.SlipLine>()
  for at, line in @lines {
    lines[firm.deductions[at].name] = plain.SlipLine {
      taken: line.taken[row],
      postponed: line.postponed[row],
    }
  }

  plain.Slip {
    base_pay: @earnings.base_pay[row],
    gross: @earnings.gross[row],
    taxable_pay: @taxable_pay[row],
    take_home: @take_home[row],
    lines,
  }
}

test "every slip matches the plain version's" (size: u8) {
  today = any_payday(size % 40)
  slips = calculate(today.firm, today.sheet, today.so_far)
  expect slips.take_home.size == size % 40
  for row in 0..slips.take_home.size { expect slips.row(row, today.firm) == today.plain_slip(row) }
}

test "over several paydays, every charge is paid once or is still owed" (hours: List<Hours>) {
  loan = fixed("loan", :optional, 1, 30_00)
  firm = Rules(100_00, [], :fixed(0), [Deduction { ..loan, ceiling: 200_00 }])
  accounts = List.filled(2, Account { paid: [0], owed: [0] })
  var so_far = Totals { gross: [0], taxable_pay: [0], take_home: [0], accounts }
  for earlier, worked in hours {
    sheet = Timesheet {
      hours: [worked],
      rates: [10_00],
      choices: List.filled(2, [charges.pack(:standard)]),
    }

    so_far = totals_after(so_far, calculate(firm, sheet, so_far))
    Account { paid, owed } = so_far.accounts[1]
    expect paid[0] + owed[0] == min((earlier + 1) * 30_00, 200_00)
    expect so_far.gross[0] == hours[..earlier + 1].sum(each_day => Int(each_day) * 10)
    expect so_far.gross[0] == so_far.take_home[0] + paid[0]
  }
}

test "over a year, a deduction is untaxed until it reaches its limit, and no further" (
  hours: List<Hours>,
) {
  pension = Deduction { ..fixed("pension", :optional, 1, 30_00), taxation: :before_tax(100_00) }
  firm = Rules(100_00, [], :banded([Band { above: 50_00, factor: 220_000 }]), [pension])
  accounts = List.filled(2, Account { paid: [0], owed: [0] })
  var so_far = Totals { gross: [0], taxable_pay: [0], take_home: [0], accounts }
  for worked in hours {
    sheet = Timesheet {
      hours: [worked % 20_00],
      rates: [10_00],
      choices: List.filled(2, [charges.pack(:standard)]),
    }

    so_far = totals_after(so_far, calculate(firm, sheet, so_far))
    expect so_far.gross[0] - so_far.taxable_pay[0] == min(so_far.accounts[1].paid[0], 100_00)
  }
}
