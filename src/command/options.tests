// Command lines that are refused, and the exit code for each kind of failure.
import server/scenarios { run_command, write_file }
import ./harness { ann_at_100, check_refused, gym_up_to_100, inputs, only_ann, pay, with_files }

test "each failure has its exit code, and writes nothing" with scenarios {
  with_files(timesheet: "worker,hours,rate\nann,1,1\nann,1,1\n", () => {
    expect run_command(inputs).exit_code == 2
    no_rules = run_command("{inputs.replace("rules.json", "x")} --out week-1")
    check_refused(no_rules, `"x": no such file or folder`, exit_code: 2)
    check_refused(pay(), `timesheet.csv: line 3: "ann" is listed twice`)
  })
}

test "a second timesheet doesn't leave the first one's workers unpaid" with scenarios {
  with_files(gym_up_to_100, only_ann, "{ann_at_100}bo,0.00,0.00,0.00,0.00,0.00,0.00\n", () => {
    write_file("north.csv", "worker,hours,rate\nbo,40,20.00\n")
    result = pay("--timesheet north.csv")
    check_refused(result, "--timesheet was given twice (see --help)", exit_code: 2)
  })
}

test "no option may be given twice, even with the same value" with scenarios {
  starting = each("--new-workers", "--starters=starters.csv")
  line = "{inputs} --out week-1 --new-year --drop-idle --new-deductions {starting}"
  words = line.words().list()
  at = each(0..words.size)
  if not words[at].starts_with("--") { return }
  value = if words.get(at + 1) is some(next) and not next.starts_with("--") {
    "={next}"
  } else {
    ""
  }

  with_files(gym_up_to_100, only_ann, ann_at_100, starters: "worker\n", () => {
    message = "{words[at].cut('=').0} was given twice (see --help)"
    check_refused(run_command("{line} {words[at]}{value}"), message, exit_code: 2)
    expect run_command(line).exit_code == 0
  })
}
