// The list of starters, who alone may start at zero.
import sim
import server/scenarios { CommandResult, run_command, write_file }
import ../plain_command { Flags, cut_off }
import ../samples
import ../source
import ./against_plain { any_piece_size, check_against_plain, with_samples }
import ./harness {
  check_refused, cy_and_di, inputs, is_saved, lines_of, only_cy, pay, pay_week, pension_rules,
  with_files, with_starters,
}

test "a mistyped id doesn't start at zero along with the real starters" with scenarios {
  timesheet = "worker,hours,rate\neve-2,40,20.00\nCY,62,30.00\n"
  with_files(pension_rules, timesheet, cy_and_di, starters: "worker\neve-2\n", () => {
    check_refused(
      pay(with_starters),
      `totals.csv: there's no row for "CY". If they're new, add them to the list of starters in starters.csv`,
    )
  })
}

test "a starter is paid from zero, and has to leave the list once they have totals" with scenarios {
  timesheet = "worker,hours,rate\ncy,40,30.00\neve-2,40,20.00\n"
  with_files(pension_rules, timesheet, cy_and_di, starters: "worker\nfay\neve-2\n", () => {
    expect pay(with_starters) == CommandResult {
      stdout: "Paid 2 workers: 2,000.00 gross = 1,790.00 take-home + 210.00 deducted\n"
        + "Postponed 0 deductions\nStarted 1 new worker at zero\n",
    }

    next = "worker,hours,rate\nfay,14,15.00\neve-2,45,20.00\n"
    check_refused(
      pay_week(2, next, "{with_starters} {each("", "--new-year")}"),
      `week-1/totals.csv: "eve-2" already has totals, so take them off the list of starters in starters.csv`,
      week: 2,
    )

    write_file("starters.csv", "worker\r\nfay\r\n")
    expect pay_week(2, next, with_starters) == CommandResult {
      stdout: "Paid 2 workers: 1,160.00 gross = 1,022.50 take-home + 137.50 deducted\n"
        + "Postponed 1 deduction\nStarted 1 new worker at zero\n",
    }
  })
}

test "a list of starters is held to the timesheet's rules" with scenarios {
  (list, mistake) = each(
    ("", `there's no "worker" column`),
    ("worker,pension\n", `expected just the column "worker", but found "pension"`),
    ("eve\n", `expected just the column "worker", but found "eve"`),
    ("worker\neve\n\"eve\"\n", `line 3: "eve" is listed twice`),
    ("worker\neve \n", `line 2: worker: expected an id with no space around it, but found "eve "`),
    ("worker\n\"\"\n", `line 2: worker: expected an id with no space around it, but found ""`),
    ("worker\neve", cut_off),
    ("worker", cut_off),
  )

  with_files(pension_rules, only_cy, cy_and_di, starters: list, () => {
    check_refused(pay(with_starters), "starters.csv: {mistake}")
  })
}

test "a list may have no rows, but it has to be there, and rules out --new-workers" with scenarios {
  with_files(pension_rules, only_cy, cy_and_di, () => {
    check_refused(pay(with_starters), `"starters.csv": no such file or folder`, exit_code: 2)

    write_file("starters.csv", each("worker\n", "worker\neve-2\n"))
    check_refused(
      pay("{with_starters} --new-workers"),
      "pass either --starters or --new-workers, but not both (see --help)",
      exit_code: 2,
    )

    expect pay(with_starters) == run_command("{inputs} --out without")
    expect lines_of("week-1/totals.csv") == lines_of("without/totals.csv")
  })
}

test "a generated list of starters is paid or refused as the plain version says" (
  workers: u8,
  new_year: Bool,
) with scenarios {
  flags = Flags { new_year, new_workers: false, new_deductions: true }
  files =
    samples.any_files(workers % 40, most_mistakes: Sim.below(2), with_new: true, with_list: true)
  with_samples(files, any_piece_size(), () => check_against_plain(flags))
}

test "with a list, a paid id is on it or has totals, and no id is both" with scenarios {
  id: Text = each("CY", "a long id", "Cy, Jr")
  (is_paid, has_totals, is_listed) = (each(false, true), each(false, true), each(false, true))
  var paid: List<Text> = ["cy", "eve"]
  var known: List<Text> = ["cy"]
  var listed: List<Text> = ["eve", "fay"]
  if is_paid { paid.push(id) }
  if has_totals { known.push(id) }
  if is_listed { listed.push(id) }
  is_refused = if is_listed { has_totals } else { is_paid and not has_totals }
  flags = Flags { new_year: false, new_workers: false, new_deductions: true }
  with_samples(samples.files_for(paid, known, listed), each(16, source.usual_piece_size), () => {
    check_against_plain(flags)
    expect is_saved() != is_refused
  })
}
