// Deductions that are taken before tax, and the taxable pay that they leave.
import server/scenarios { CommandResult, run_command, write_file }
import ./harness {
  check_refused, example_rules, inputs, lines_of, only_cy, pay, pay_week, pension_rules,
  totals_header, with_fields, with_files,
}

const pension_before_tax = with_fields(example_rules, "pension", `"before_tax": true`)
const taxable_header = totals_header.replace("gross", "gross,taxable_pay")

test "totals that have taxable pay keep it, and the slips and summary show it" with scenarios {
  header = "worker,gross,taxable_pay,take_home,withholding,withholding_owed,pension,pension_owed"
  with_files(
    rules: pension_rules,
    timesheet: only_cy,
    totals: "{header}\ncy,900,800,700,100,5,100,0\ndi,300,250,200,50,0,50,10\n",
    () => {
      expect pay() == CommandResult {
        stdout: "Paid 1 worker: 1,200.00 gross = 1,030.00 take-home + 170.00 deducted\n"
          + "Withheld 110.00 on 1,200.00 taxable pay\nPostponed 0 deductions\n",
      }

      expect lines_of("week-1/slips.csv") == [
        "worker,hours,rate,base_pay,overtime_premium,gross,taxable_pay,withholding,pension,take_home",
        "cy,40.00,30.00,1200.00,0.00,1200.00,1200.00,110.00,60.00,1030.00",
      ]
      expect lines_of("week-1/totals.csv") == [
        header,
        "cy,2100.00,2000.00,1730.00,210.00,0.00,160.00,0.00",
        "di,300.00,250.00,200.00,50.00,0.00,50.00,10.00",
      ]

      expect run_command("{inputs} --out new-year --new-year").exit_code == 0
      expect lines_of("new-year/totals.csv")[1..] == [
        "cy,1200.00,1200.00,1030.00,110.00,0.00,60.00,0.00",
        "di,0.00,0.00,0.00,0.00,0.00,0.00,10.00",
      ]
    },
  )
}

test "withholding is on taxable pay, whose total starts at the gross total" with scenarios {
  timesheet = "worker,hours,rate,withholding\nann,45,20.00,\ncy,40,30.00,10%\neve,40,20.00,50.00\n"
  totals = """
    {totals_header}
    ann,800.00,632.90,65.00,0.00,49.60,0.00,40.00,0.00,12.50,0.00
    cy,48000.00,35544.00,7000.00,0.00,2976.00,0.00,2480.00,0.00,0.00,0.00
    di,200.00,200.00,0.00,5.00,0.00,12.40,0.00,10.00,0.00,12.50

    """
  with_files(pension_before_tax, timesheet, totals, () => {
    expect pay("--new-workers") == CommandResult {
      stdout: "Paid 3 workers: 2,950.00 gross = 2,416.95 take-home + 533.05 deducted\n"
        + "Withheld 255.55 on 2,842.50 taxable pay\nPostponed 0 deductions\n"
        + "Started 1 new worker at zero\n",
    }

    // Only the 20.00 under cy's ceiling is untaxed, and eve's own withholding stays as it is.
    expect lines_of("week-1/slips.csv")[1..] == [
      "ann,45.00,20.00,900.00,50.00,950.00,902.50,87.55,58.90,47.50,12.50,743.55",
      "cy,40.00,30.00,1200.00,0.00,1200.00,1180.00,118.00,24.00,20.00,12.50,1025.50",
      "eve,40.00,20.00,800.00,0.00,800.00,760.00,50.00,49.60,40.00,12.50,647.90",
    ]
    expect lines_of("week-1/totals.csv") == [
      taxable_header,
      "ann,1750.00,1702.50,1376.45,152.55,0.00,108.50,0.00,87.50,0.00,25.00,0.00",
      "cy,49200.00,49180.00,36569.50,7118.00,0.00,3000.00,0.00,2500.00,0.00,12.50,0.00",
      "eve,800.00,760.00,647.90,50.00,0.00,49.60,0.00,40.00,0.00,12.50,0.00",
      "di,200.00,200.00,200.00,0.00,5.00,0.00,12.40,0.00,10.00,0.00,12.50",
    ]
  })
}

test "what's postponed lowers taxable pay only on the payday when it's taken" with scenarios {
  timesheet = "worker,hours,rate,pension\nbo,15,16.00,50.00\n"
  totals = "{totals_header}\nbo,0,0,0,0,0,0,0,0,0,0\n"
  with_files(pension_before_tax, timesheet, totals, () => {
    expect pay() == CommandResult {
      stdout: "Paid 1 worker: 240.00 gross = 200.00 take-home + 40.00 deducted\n"
        + "Withheld 7.21 on 222.09 taxable pay\nPostponed 2 deductions\n",
    }

    expect lines_of("week-1/slips.csv")[1]
      == "bo,15.00,16.00,240.00,0.00,240.00,222.09,7.21,14.88,17.91,0.00,200.00"
    expect lines_of("week-1/postponed.csv")[1..]
      == ["bo,pension,50.00,17.91,32.09", "bo,gym,12.50,0.00,12.50"]

    expect pay_week(2, "worker,hours,rate\nbo,40,16.00\n") == CommandResult {
      stdout: "Paid 1 worker: 640.00 gross = 468.64 take-home + 171.36 deducted\n"
        + "Withheld 42.59 on 575.91 taxable pay\nPostponed 0 deductions\n",
    }
  })
}

test "nothing is taken below a cut, even a cent that would cost nothing" with scenarios {
  // A cent of pension would save fay a cent of withholding. For gus and hal, withholding is cut.
  timesheet = "worker,hours,rate,social\nfay,1,240.05,35.00\ngus,15,16.00,\nhal,10,16.00,\n"
  totals = """
    {taxable_header}
    fay,0,0,0,0,0,0,0,0,0,0,0
    gus,0,0,0,0,31.50,0,0,0,0,0,0
    hal,0,0,0,0,0,0,0,0,0,0,0

    """
  with_files(pension_before_tax, timesheet, totals, () => {
    expect pay() == CommandResult {
      stdout: "Paid 3 workers: 640.05 gross = 560.00 take-home + 80.05 deducted\n"
        + "Withheld 49.01 on 640.05 taxable pay\nPostponed 11 deductions\n",
    }

    expect lines_of("week-1/slips.csv")[1..] == [
      "fay,1.00,240.05,240.05,0.00,240.05,240.05,9.01,31.04,0.00,0.00,200.00",
      "gus,15.00,16.00,240.00,0.00,240.00,240.00,40.00,0.00,0.00,0.00,200.00",
      "hal,10.00,16.00,160.00,0.00,160.00,160.00,0.00,0.00,0.00,0.00,160.00",
    ]
  })
}

test "cents that cost nothing are taken, if all above them just fits" with scenarios {
  // One cent is free for fay.
  with_files(pension_before_tax, "worker,hours,rate,social\nfay,1,240.05,31.04\n", () => {
    expect pay("--new-workers").exit_code == 0
    expect lines_of("week-1/slips.csv")[1].ends_with("240.05,240.04,9.00,31.04,0.01,0.00,200.00")
  })

  // At 100%, all of a pension is free. But di owes withholding too, which then doesn't fit.
  nothing_protected = pension_before_tax.replace("200.00", "0")
  timesheet = "worker,hours,rate,withholding,social\nida,10,50,100%,0\ndi,10,50,100%,0\n"
  with_files(nothing_protected, timesheet, () => {
    expect pay("--new-workers").exit_code == 0
    expect lines_of("week-1/slips.csv")[1..] == [
      "ida,10.00,50.00,500.00,0.00,500.00,475.00,475.00,0.00,25.00,0.00,0.00",
      "di,10.00,50.00,500.00,0.00,500.00,500.00,500.00,0.00,0.00,0.00,0.00",
    ]
  })
}

// The example's rules with `health` added, and with these fields on it and on the pension.
fn health_and_pension(health_fields: Str, pension_fields: Str) -> Text {
  health = `{"name": "health", "priority": 2, "optional": false, "amount": 60},`
  rules = example_rules.replace(`"deductions": [`, `"deductions": [` + health)
  with_fields(with_fields(rules, "health", health_fields), "pension", pension_fields)
}

test "what's over a limit is taken but taxed, until a new year" with scenarios {
  rules = health_and_pension(`"before_tax": true`, `"before_tax": true, "before_tax_limit": 1000`)
  timesheet = "worker,hours,rate,pension\nann,45,20.00,\nbo,20,16.00,100.00\ncy,40,30.00,\n"
  totals = """
    {taxable_header},health,health_owed
    ann,19600,17420,15000,1500,0,1215.20,0,980,0,250,0,1200,0
    bo,19800,17610,15000,1500,0,1227.60,0,990,0,250,0,1200,0
    cy,24000,21800,18000,2800,0,1488,0,1200,0,250,0,1200,0

    """
  with_files(rules, timesheet, totals, () => {
    expect pay() == CommandResult {
      stdout: "Paid 3 workers: 2,470.00 gross = 1,744.00 take-home + 726.00 deducted\n"
        + "Withheld 230.20 on 2,260.00 taxable pay\nPostponed 2 deductions\n",
    }

    expect lines_of("week-1/slips.csv")[1..] == [
      "ann,45.00,20.00,900.00,50.00,950.00,870.00,80.40,58.90,60.00,47.50,12.50,690.70",
      "bo,20.00,16.00,320.00,0.00,320.00,250.00,10.00,19.84,60.00,30.16,0.00,200.00",
      "cy,40.00,30.00,1200.00,0.00,1200.00,1140.00,139.80,74.40,60.00,60.00,12.50,853.30",
    ]

    expect pay_week(2, timesheet, "--new-year") == CommandResult {
      stdout: "Paid 3 workers: 2,470.00 gross = 1,763.25 take-home + 706.75 deducted\n"
        + "Withheld 208.71 on 2,150.10 taxable pay\nPostponed 2 deductions\n",
    }

    // Taxable pay is still reported once nothing is before tax, since the totals have it.
    write_file("rules.json", health_and_pension(`"before_tax": false`, `"before_tax": false`))
    expect pay_week(3, timesheet) == CommandResult {
      stdout: "Paid 3 workers: 2,470.00 gross = 1,713.20 take-home + 756.80 deducted\n"
        + "Withheld 268.00 on 2,470.00 taxable pay\nPostponed 2 deductions\n",
    }
  })
}

test "a limit on a deduction that isn't before tax refuses the payday" with scenarios {
  with_files(rules: with_fields(example_rules, "pension", `"before_tax_limit": 1000`), () => {
    check_refused(pay(), `rules.json: "pension" has a before_tax_limit, but isn't before tax`)
  })
}
