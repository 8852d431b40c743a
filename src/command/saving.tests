// A payday's folder is saved whole or not at all, and never over another.
import server/scenarios {
  CommandResult, check_all_or_nothing, check_concurrent, read_file, write_file,
}
import ../plain_command { Flags }
import ../samples
import ./against_plain { check_against_plain, with_samples }
import ./harness { inputs, pay, with_files }

test "an earlier payday is never replaced" with scenarios {
  with_files(() => {
    expect pay().exit_code == 0
    slips = read_file("week-1/slips.csv")
    write_file("timesheet.csv", "worker,hours,rate\n")
    expect pay() == CommandResult { exit_code: 3, stderr: "payroll: week-1: it already exists\n" }
    expect read_file("week-1/slips.csv") == slips
  })
}

test "whatever fails, all three files are written or none is" with scenarios {
  with_files(() => check_all_or_nothing("{inputs} --out week-1"))
}

// With pieces this small, each worker is a batch, and other cores prepare the files' parts.
const tiny = 16

const many_batches =
  "worker,hours,rate\n" + List.filled_by(13, n => "worker {n},10.00,21.00\n").join("")

test "several cores also write all three files or none" with scenarios {
  set_time_limit(120s)
  with_files(
    timesheet: many_batches,
    piece_size: tiny,
    () => check_all_or_nothing("{inputs} --out week-1 --new-workers"),
  )
}

test "the other cores stop when the folder can't be written" with scenarios {
  with_files(timesheet: many_batches, piece_size: tiny, () => {
    expect pay("--new-workers").exit_code == 0
    expect pay("--new-workers")
      == CommandResult { exit_code: 3, stderr: "payroll: week-1: it already exists\n" }
  })
}

test "two paydays that race for one folder don't get mixed" with scenarios {
  with_files(() => {
    write_file("other.csv", "worker,hours,rate\nbo,25,16\n")
    other = inputs.replace("timesheet.csv", "other.csv")
    check_concurrent("{inputs} --out week-1", "{other} --out week-1", busy: ["in progress"])
  })
}

test "the parts are written in order, whichever core finishes first" with scenarios {
  // More parts than are ever under way at once, and something postponed in each.
  ids = List.filled_by(70, number => "worker {number}")
  files = samples.Files {
    timesheet: "worker,hours,rate\n" + ids.map(id => "{id},10.00,21.00\n").join(""),
    totals: "worker,gross,take_home\n" + ids.reversed().map(id => "{id},{id[7..]},0\n").join(""),
  }

  flags = Flags { new_year: false, new_workers: false, new_deductions: true }
  with_samples(files, tiny, () => simulate(only: [], () => check_against_plain(flags)))
}
