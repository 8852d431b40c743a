// Everyday paydays, and how one leads to the next.
import server/scenarios { CommandResult, read_file, run_command, write_file }
import ./harness {
  check_refused, example_totals, lines_of, pay, pay_week, totals_header, with_files, with_starters,
}

test "the example's payday" with scenarios {
  with_files(() => {
    expect pay() == CommandResult {
      stdout: "Paid 3 workers: 3,410.00 gross = 2,751.70 take-home + 658.30 deducted\nPostponed 1 deduction\n",
    }

    expect lines_of("week-1/slips.csv") == [
      "worker,hours,rate,base_pay,overtime_premium,gross,withholding,social,pension,gym,take_home",
      "ann,45.00,20.00,900.00,50.00,950.00,98.00,58.90,47.50,12.50,733.10",
      "bo,15.00,16.00,240.00,0.00,240.00,9.00,14.88,12.00,4.12,200.00",
      "cy,62.00,30.00,1860.00,360.00,2220.00,377.40,24.00,0.00,0.00,1818.60",
    ]
    expect lines_of("week-1/totals.csv") == [
      totals_header,
      "ann,1750.00,1366.00,163.00,0.00,108.50,0.00,87.50,0.00,25.00,0.00",
      "bo,240.00,200.00,9.00,0.00,14.88,0.00,12.00,0.00,4.12,8.38",
      "cy,50220.00,37342.60,7377.40,0.00,3000.00,0.00,2500.00,0.00,0.00,0.00",
      "di,200.00,200.00,0.00,5.00,0.00,12.40,0.00,10.00,0.00,12.50",
    ]
    expect lines_of("week-1/postponed.csv")
      == ["worker,deduction,due,taken,postponed", "bo,gym,12.50,4.12,8.38"]
  })
}

test "the next payday takes what was postponed" with scenarios {
  with_files(() => {
    expect pay().exit_code == 0
    expect pay_week(2, "worker,hours,rate\nbo,25,16\n").exit_code == 0
    expect lines_of("week-2/slips.csv")[1]
      == "bo,25.00,16.00,400.00,0.00,400.00,25.00,24.80,20.00,20.88,309.32"
    expect lines_of("week-2/totals.csv")[1]
      == "bo,640.00,509.32,34.00,0.00,39.68,0.00,32.00,0.00,25.00,0.00"
    expect lines_of("week-2/postponed.csv").size == 1
  })
}

const next_timesheet: Str = embed "../../example/next-timesheet.csv"

test "the example's next payday prints what README.md shows" with scenarios {
  with_files(() => {
    expect pay().exit_code == 0
    expect pay_week(2, next_timesheet) == CommandResult {
      stdout: "Paid 2 workers: 1,200.00 gross = 942.22 take-home + 257.78 deducted\nPostponed 0 deductions\n",
    }
  })
}

test "a firm's first payday starts from an empty list of totals" with scenarios {
  with_files(totals: "worker,gross,take_home\n", () => {
    expect pay(each("", "--new-workers", "--new-deductions")).exit_code == 1
    result = pay("--new-workers --new-deductions")
    expect result.stdout.ends_with("Started 3 new workers at zero\n")
    expect lines_of("week-1/totals.csv")[1]
      == "ann,950.00,733.10,98.00,0.00,58.90,0.00,47.50,0.00,12.50,0.00"
  })
}

test "a new year reopens the ceilings, and keeps what's owed" with scenarios {
  with_files(() => {
    expect pay("--new-year").exit_code == 0
    expect lines_of("week-1/totals.csv")[3..] == [
      "cy,2220.00,1527.36,377.40,0.00,137.64,0.00,177.60,0.00,0.00,0.00",
      "di,0.00,0.00,0.00,5.00,0.00,12.40,0.00,10.00,0.00,12.50",
    ]
  })
}

test "a payday with no workers leaves the totals as they were" with scenarios {
  with_files(timesheet: "worker,hours,rate\n", () => {
    expect pay().exit_code == 0
    expect read_file("week-1/totals.csv") == example_totals
  })
}

type Weeks = List<u8> where it.size <= 6

test "however many paydays pass, an absent worker's totals stay as they were" (hours: Weeks)
    with scenarios {
  with_files(() => {
    expect pay().exit_code == 0
    for earlier, worked in hours {
      week = earlier + 2
      expect pay_week(week, "worker,hours,rate\nbo,{worked},10.00\n").exit_code == 0
      expect lines_of("week-{week}/totals.csv").last() == lines_of("totals.csv").last()
    }
  })
}

// The example's pay and withholding, with other deductions.
fn rules_with(deductions: [Str]) -> Text {
  `{"protected_pay":200.00,`
    + `"overtime":[{"after_hours":40,"multiplier":1.5},{"after_hours":60,"multiplier":2}],`
    + `"withholding":[{"above":150.00,"percent":10},{"above":800.00,"percent":22}],`
    + `"deductions":[`
    + deductions.join(",")
    + `]}`
}

const gym = `{"name":"gym","priority":1,"optional":true,"amount":12.50}`

const social =
  `{"name":"social","priority":5,"optional":false,"percent":6.2,"yearly_ceiling":3000.00}`

const social_and_gym_slips =
  "worker,hours,rate,base_pay,overtime_premium,gross,withholding,social,gym,take_home"

const social_and_gym_totals =
  "worker,gross,take_home,withholding,withholding_owed,social,social_owed,gym,gym_owed"

const postponed_header = "worker,deduction,due,taken,postponed"

// Expects these rows in a week's three files, for a firm that takes `social` and `gym`.
fn check_rows(week: Int, slips: [Text], totals: [Text], postponed: [Text] = []) {
  for (name, header, rows) in [
    ("slips.csv", social_and_gym_slips, slips),
    ("totals.csv", social_and_gym_totals, totals),
    ("postponed.csv", postponed_header, postponed),
  ] {
    expect read_file("week-{week}/{name}") == "{header}\n" + rows.map(row => "{row}\n").join("")
  }
}

test "a new firm's debts last through a week with no workers, until they're paid" with scenarios {
  with_files(
    rules: rules_with([gym, social]),
    timesheet: "worker,hours,rate\nann,62,30.00\nbo,12.50,17.01\ncy,0,20.00\n",
    totals: "worker,gross,take_home\n",
    starters: "worker\nann\nbo\ncy\n",
    () => {
      expect pay("{with_starters} --new-deductions") == CommandResult {
        stdout: "Paid 3 workers: 2,432.63 gross = 1,892.46 take-home + 540.17 deducted\n"
          + "Postponed 3 deductions\nStarted 3 new workers at zero\n",
      }

      nobody = "worker,hours,rate\n"
      write_file("nobody.csv", nobody)
      expect run_command(
        "--rules rules.json --timesheet nobody.csv --totals week-1/totals.csv --out week-1"
      ) == CommandResult { exit_code: 3, stderr: "payroll: week-1: it already exists\n" }

      ann = "ann,2220.00,1692.46,377.40,0.00,137.64,0.00,12.50,0.00"
      bo = "bo,212.63,200.00,6.26,0.00,6.37,6.81,0.00,12.50"
      cy = "cy,0.00,0.00,0.00,0.00,0.00,0.00,0.00,12.50"
      check_rows(
        1,
        slips: [
          "ann,62.00,30.00,1860.00,360.00,2220.00,377.40,137.64,12.50,1692.46",
          "bo,12.50,17.01,212.63,0.00,212.63,6.26,6.37,0.00,200.00",
          "cy,0.00,20.00,0.00,0.00,0.00,0.00,0.00,0.00,0.00",
        ],
        totals: [ann, bo, cy],
        postponed: [
          "bo,social,13.18,6.37,6.81",
          "bo,gym,12.50,0.00,12.50",
          "cy,gym,12.50,0.00,12.50",
        ],
      )

      expect pay_week(2, nobody) == CommandResult {
        stdout: "Paid 0 workers: 0.00 gross = 0.00 take-home + 0.00 deducted\nPostponed 0 deductions\n",
      }

      check_rows(2, slips: [], totals: [ann, bo, cy])

      export = "\u{feff}rate,worker,hours\r\n\r\n16.00,bo,25\r\n\r\n"
      expect pay_week(3, export) == CommandResult {
        stdout: "Paid 1 worker: 400.00 gross = 318.39 take-home + 81.61 deducted\nPostponed 0 deductions\n",
      }

      check_rows(3, slips: ["bo,25.00,16.00,400.00,0.00,400.00,25.00,31.61,25.00,318.39"], totals: [
        "bo,612.63,518.39,31.26,0.00,37.98,0.00,25.00,0.00",
        ann,
        cy,
      ])

      // Taking the gym out of the rules doesn't lose what cy owes for it.
      write_file("rules.json", rules_with([social]))
      check_refused(
        pay_week(4, export),
        `week-3/totals.csv: the column "gym" is unknown, and isn't a deduction in the rules`,
        week: 4,
      )
    },
  )
}

test "a debt that doesn't fit under the ceiling stays owed and listed" with scenarios {
  with_files(
    rules: rules_with([gym, social]),
    timesheet: "worker,hours,rate\nann,40,20.00\n",
    totals: "{social_and_gym_totals}\nann,48000.00,38010.00,7000.00,0.00,2990.00,30.00,0.00,0.00\n",
    () => {
      expect pay() == CommandResult {
        stdout: "Paid 1 worker: 800.00 gross = 712.50 take-home + 87.50 deducted\nPostponed 1 deduction\n",
      }

      check_rows(
        1,
        slips: ["ann,40.00,20.00,800.00,0.00,800.00,65.00,10.00,12.50,712.50"],
        totals: ["ann,48800.00,38722.50,7065.00,0.00,3000.00,20.00,12.50,0.00"],
        postponed: ["ann,social,30.00,10.00,20.00"],
      )
    },
  )
}

test "the most hours are paid at the highest rate" with scenarios {
  with_files(
    rules: rules_with([gym, social]),
    timesheet: "worker,hours,rate\nann,744,9999.99\n",
    totals: "{social_and_gym_totals}\nann,0,0,0,0,0,0,0,0\n",
    () => {
      expect pay() == CommandResult {
        stdout: "Paid 1 worker: 14,379,985.62 gross = 11,213,487.28 take-home + 3,166,498.34 deducted\n"
          + "Postponed 0 deductions\n",
      }

      check_rows(
        1,
        slips: [
          "ann,744.00,9999.99,7439992.56,6939993.06,14379985.62,3163485.84,3000.00,12.50,11213487.28",
        ],
        totals: ["ann,14379985.62,11213487.28,3163485.84,0.00,3000.00,0.00,12.50,0.00"],
      )
    },
  )
}

test "a missing timesheet is named" with scenarios {
  with_files(rules: rules_with([gym, social]), totals: "{social_and_gym_totals}\n", () => {
    check_refused(
      run_command("--rules rules.json --timesheet missing.csv --totals totals.csv --out week-1"),
      `"missing.csv": no such file or folder`,
      exit_code: 2,
    )
  })
}
