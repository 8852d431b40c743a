// Dropping idle workers from the totals at a new year.
import server/scenarios { CommandResult, read_file, run_command, write_file }
import ../plain_command { Flags }
import ../samples
import ./against_plain { any_piece_size, check_against_plain, with_samples }
import ./harness {
  ann_at_100, check_refused, example_rules, gym_header, gym_rules, gym_up_to_100, inputs, lines_of,
  only_ann, pay, pay_week, with_fields, with_files, with_starters,
}

const drop_idle = "--new-year --drop-idle"
const ann_and_bo = "worker,hours,rate\nann,40,20.00\nbo,20,20.00\n"

// Of those who aren't on that timesheet, cy earned a cent, and dinah and edwin are idle.
const last_year = """
  {gym_header}
  dinah,0.00,0.00,0.00,0.00,0.00,0.00
  ann,800.00,710.00,80.00,0.00,10.00,0.00
  bo,0.00,0.00,0.00,0.00,0.00,0.00
  cy,0.01,0.01,0.00,0.00,0.00,0.00
  edwin,0,0,0,0,0,0

  """

const paid_ann_and_bo =
  "Paid 2 workers: 1,200.00 gross = 1,060.00 take-home + 140.00 deducted\nPostponed 0 deductions\n"

test "idle workers are dropped, and are new if they come back" with scenarios {
  with_files(gym_rules, ann_and_bo, last_year, () => {
    expect pay(drop_idle) == CommandResult { stdout: "{paid_ann_and_bo}Dropped 2 idle workers\n" }
    expect lines_of("week-1/totals.csv") == [
      gym_header,
      "ann,800.00,710.00,80.00,0.00,10.00,0.00",
      "bo,400.00,350.00,40.00,0.00,10.00,0.00",
      "cy,0.00,0.00,0.00,0.00,0.00,0.00",
    ]

    next = "worker,hours,rate\ncy,30,20.00\ndinah,25,20.00\n"
    refused = pay_week(2, next)
    expect refused.exit_code == 1 and refused.stderr.contains(`there's no row for "dinah"`)

    write_file("starters.csv", "worker\ndinah\n")
    expect pay_week(2, next, with_starters) == CommandResult {
      stdout: "Paid 2 workers: 1,100.00 gross = 970.00 take-home + 130.00 deducted\n"
        + "Postponed 0 deductions\nStarted 1 new worker at zero\n",
    }
  })
}

test "a row with no hours keeps a worker, and the count of the dropped comes last" with scenarios {
  rules = with_fields(gym_rules, "gym", `"before_tax": true`)
  timesheet = "worker,hours,rate,gym\nbo,0,20.00,0\nfay,40,25.00,\n"
  totals = """
    {gym_header}
    ann,800.00,710.00,80.00,0.00,10.00,0.00
    bo,0.00,0.00,0.00,0.00,0.00,0.00
    dinah,0.00,0.00,0.00,0.00,0.00,0.00

    """
  with_files(rules, timesheet, totals, () => {
    expect pay("{drop_idle} --new-workers") == CommandResult {
      stdout: "Paid 2 workers: 1,000.00 gross = 891.00 take-home + 109.00 deducted\n"
        + "Withheld 99.00 on 990.00 taxable pay\nPostponed 0 deductions\n"
        + "Started 1 new worker at zero\nDropped 1 idle worker\n",
    }

    expect lines_of("week-1/totals.csv")[1..] == [
      "bo,0.00,0.00,0.00,0.00,0.00,0.00,0.00",
      "fay,1000.00,990.00,891.00,99.00,0.00,10.00,0.00",
      "ann,0.00,0.00,0.00,0.00,0.00,0.00,0.00",
    ]
  })
}

test "the count of the dropped is printed even if it's 0" with scenarios {
  rows = last_year.lines().filter(row => row.cut(',').0 is not "dinah" | "edwin")
  with_files(gym_rules, ann_and_bo, "{rows.join("\n")}\n", () => {
    expect pay(drop_idle) == CommandResult { stdout: "{paid_ann_and_bo}Dropped 0 idle workers\n" }
  })
}

test "an idle worker who owes a cent keeps their row, and pays it on coming back" with scenarios {
  (owed, slip) =
    each(("0.01,0.00,0.00", "50.01,10.00,439.99"), ("0.00,0.00,0.01", "50.00,10.01,439.99"))

  fay = "fay,0.00,0.00,0.00,{owed}"
  with_files(gym_rules, ann_and_bo, "{last_year}{fay}\n", () => {
    expect pay(drop_idle) == CommandResult { stdout: "{paid_ann_and_bo}Dropped 2 idle workers\n" }
    expect lines_of("week-1/totals.csv")[4..] == [fay]

    expect pay_week(2, "worker,hours,rate\nfay,25,20.00\n").exit_code == 0
    expect lines_of("week-2/slips.csv")[1] == "fay,25.00,20.00,500.00,0.00,500.00,{slip}"
  })
}

test "idle workers who owe keep their rows, and aren't counted as dropped" with scenarios {
  (bo, di) = ("bo,0.00,0.00,0.00,0.00,0.00,0.01", "di,0.00,0.00,0.00,5.00,0.00,0.00")
  totals = "{ann_at_100}{bo}\ncy,0.00,0.00,0.00,0.00,0.00,0.00\n{di}\n"
  with_files(gym_up_to_100, only_ann, totals, () => {
    expect pay(drop_idle) == CommandResult {
      stdout: "Paid 1 worker: 800.00 gross = 710.00 take-home + 90.00 deducted\n"
        + "Postponed 0 deductions\nDropped 1 idle worker\n",
    }

    expect lines_of("week-1/totals.csv")[2..] == [bo, di]
  })
}

test "only gross says who was paid, and everyone may be dropped" with scenarios {
  totals = "{gym_header},taxable_pay\ndinah,0,5,5,0,5,0,5\n"
  with_files(gym_rules, "worker,hours,rate\n", totals, () => {
    expect pay(drop_idle).stdout.ends_with("Dropped 1 idle worker\n")
    expect lines_of("week-1/totals.csv") == [gym_header.replace("gross", "gross,taxable_pay")]
  })
}

test "idle workers are dropped only at a new year" with scenarios {
  with_files(gym_rules, ann_and_bo, last_year, () => {
    check_refused(pay("--drop-idle"), "--drop-idle needs --new-year (see --help)", exit_code: 2)
  })
}

test "an idle worker can't be a starter on the day that they'd be dropped" with scenarios {
  with_files(gym_rules, ann_and_bo, last_year, starters: "worker\ndinah\n", () => {
    check_refused(
      pay("{drop_idle} {with_starters}"),
      `totals.csv: "dinah" already has totals, so take them off the list of starters in starters.csv`,
    )
  })
}

test "a mistake in an idle worker's row still refuses the payday" with scenarios {
  (row, message) = each(
    ("dinah,0.00,0.00,0.00,0.00,0.00,0.00", `totals.csv: line 7: "dinah" is listed twice`),
    (
      "fay,0,0,0,0,-1,0",
      `totals.csv: line 7: gym: expected 0.00 to 999999999999999.99, but found "-1"`,
    ),
    (
      "bo\u{200b},0,0,0,0,0,0",
      `"bo\u{200b}" in the totals and "bo" in the timesheet look like the same id`,
    ),
  )

  with_files(gym_rules, ann_and_bo, "{last_year}{row}\n", () => {
    check_refused(pay(drop_idle), message)
  })
}

test "idle workers are dropped as the plain version drops them, and no slip changes" (
  workers: u8,
  with_new: Bool,
) with scenarios {
  flags = Flags { new_year: true, new_workers: with_new, new_deductions: with_new, drop_idle: true }
  files = samples.any_files(workers % 40, most_mistakes: 0, with_new, with_idle: true)
  rules = with_fields(example_rules, "pension", samples.any_taxation())
  with_samples(files, any_piece_size(), rules, () => {
    check_against_plain(flags)
    line = "{inputs} --out all --new-year --new-workers --new-deductions"
    expect run_command(line).exit_code == 0
    for name in ["slips.csv", "postponed.csv"] {
      expect read_file("week-1/{name}") == read_file("all/{name}")
    }
  })
}

test "files with idle workers are refused as the plain version refuses them" (
  workers: u8,
  with_list: Bool,
) with scenarios {
  flags = Flags {
    new_year: true,
    new_workers: not with_list,
    new_deductions: true,
    drop_idle: true,
  }

  files =
    samples.any_files(workers % 20, most_mistakes: 1, with_new: true, with_list, with_idle: true)
  with_samples(files, any_piece_size(), () => check_against_plain(flags))
}
