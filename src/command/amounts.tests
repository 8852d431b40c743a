// How hours and money may be written.
import server/scenarios { CommandResult }
import ../plain_command { Flags }
import ../samples
import ../source
import ./against_plain { check_against_plain, with_samples }
import ./harness {
  ann_at_100, check_refused, gym_header, gym_rules, is_saved, only_ann, pay, with_fields,
  with_files,
}

test "a thousand that's written 1.000 doesn't reopen a ceiling" with scenarios {
  rules = with_fields(gym_rules, "gym", `"yearly_ceiling": 1000.00`)
  with_files(rules, only_ann, "{gym_header}\nann,80000,71000,8000,0,1.000,0\n", () => {
    check_refused(
      pay(),
      `totals.csv: line 2: gym: expected 0.00 to 999999999999999.99, but found "1.000"`,
    )
  })
}

test "hours and money may have two digits after the point, and percentages more" with scenarios {
  places = each(0..=5)
  number = "{each("1", "+01")}.{"0".repeat(places)}{each("", "e1")}"
  column = each(0..7)
  var cells: List<Text> = List.filled(7, Text("1"))
  cells[column] = number
  files = samples.Files {
    timesheet: "worker,hours,rate,gym,pension\ncy,{cells[..3].join(",")},{cells[3]}%\n",
    totals: "worker,gross,take_home,gym,gym_owed\ncy,{cells[4]},1,{cells[5..].join(",")}\n",
  }

  flags = Flags { new_year: false, new_workers: false, new_deductions: true }
  with_samples(files, each(16, source.usual_piece_size), () => {
    check_against_plain(flags)
    expect is_saved() == (places <= 2 or column == 3)
  })
}

test "quotes, short amounts, long percentages and a lone unseen character are paid" with scenarios {
  lee = `"Lee, ""Al"""`
  with_files(
    rules: with_fields(gym_rules, "gym", `"yearly_ceiling": 100.000`),
    timesheet: "worker,hours,rate,gym\r\n{lee},37.5,20.5,1.2500%\r\nbo\u{fffc},20.00,20,\r\n",
    totals: "{ann_at_100}{lee},800,710.0,80.00,0,10,0\n",
    () => {
      expect pay("--new-workers") == CommandResult {
        stdout: "Paid 2 workers: 1,168.75 gross = 1,032.26 take-home + 136.49 deducted\n"
          + "Postponed 0 deductions\nStarted 1 new worker at zero\n",
      }
    },
  )
}
