// What an id may be, and that no way of writing one makes a worker into two.
import sim
import server/scenarios
import ../plain_command { Flags, control_in_id }
import ../samples
import ./against_plain { any_piece_size, check_against_plain, with_samples }
import ./harness {
  ann_at_100, check_refused, cy_and_di, example_rules, gym_up_to_100, is_saved, lines_of, only_ann,
  only_cy, pay, pension_rules, with_files, with_starters,
}

test "a no-break space doesn't make a worker who's at a ceiling into a new one" with scenarios {
  with_files(timesheet: "worker,hours,rate\ncy\u{a0},40,30\n", () => {
    result = pay("--new-workers")
    expect result.exit_code == 1 and result.stderr.contains("an id with no space around it")
  })
}

test "an id that's a formula isn't written into the results" with scenarios {
  with_files(
    pension_rules,
    "worker,hours,rate\ncy,40,30.00\n\"=1+1\",40,20.00\n",
    cy_and_di,
    () => {
      check_refused(
        pay("--new-workers"),
        `timesheet.csv: line 3: a spreadsheet would take the id "=1+1" for a formula`,
      )
    },
  )
}

test "any file's id or name is refused just if it starts a formula" with scenarios {
  first = each("=", "+", "-", "@", "<", ">", "*", ",", ".", "?", "A", "\"", "'", "é")
  word = "{first}{each("", "=1+1", "SUM(A1,\"-@\")")}"
  file = each("timesheet.csv", "totals.csv", "starters.csv", "rules.json")
  files = samples.files_for(
    if file == "timesheet.csv" { ["cy", word] } else { ["cy"] },
    if file == "totals.csv" { ["cy", word] } else { ["cy"] },
    if file == "starters.csv" { ["eve", word] } else { none },
  )

  flags = Flags { new_year: false, new_workers: files.starters is none, new_deductions: true }
  name = if file == "rules.json" { word.replace(`"`, `\"`) } else { "gym" }
  with_samples(files, 16, example_rules.replace("gym", name), () => {
    is_formula = "=+-@".contains(first)
    if file == "rules.json" and is_formula {
      return check_refused(
        pay(),
        "{file}: a spreadsheet would take the name \"{word}\" for a formula",
      )
    }

    check_against_plain(flags)
    expect is_saved() != is_formula
  })
}

test "a starter's id can't have a tab" with scenarios {
  with_files(gym_up_to_100, only_ann, ann_at_100, starters: "worker\neve\nfay\tlee\n", () => {
    check_refused(pay(with_starters), "starters.csv: line 3: {control_in_id}")
  })
}

test "any file's id is refused just if it has a control character" (code: u8) with scenarios {
  char = sim.one_of([Char(code % 32), Char(code), Char(u32(code) + 0x100), '\u{7f}', '\u{2028}'])
  (before, after) = (sim.one_of(["a", "é", "a,\"", "a long id"]), sim.one_of(["z", "lengthy"]))
  id = if char.is_space() or char is '=' | '+' | '-' | '@' {
    "{before}{char}{after}"
  } else {
    sim.one_of(["{before}{char}{after}", "{char}{after}", "{before}{char}"])
  }

  file = sim.one_of(["timesheet.csv", "totals.csv", "starters.csv"])
  files = samples.files_for(
    if file == "timesheet.csv" { ["cy", id] } else { ["cy"] },
    if file == "totals.csv" { ["cy", id] } else { ["cy"] },
    if file == "starters.csv" { ["eve", id] } else { none },
  )

  flags = Flags { new_year: false, new_workers: files.starters is none, new_deductions: true }
  with_samples(files, any_piece_size(), () => {
    check_against_plain(flags)
    is_control = Int(char) is 0..=0x1f | 0x7f..=0x9f
    expect is_saved() != is_control
  })
}

test "two stray quotes don't join three workers and their debts into one id" with scenarios {
  totals = ann_at_100
    + "\"bo,800.00,720.00,80.00,0.00,0.00,30.00\n"
    + "cy,800.00,720.00,80.00,0.00,0.00,20.00\n"
    + "di\",800.00,710.00,80.00,0.00,10.00,0.00\n"
  with_files(gym_up_to_100, only_ann, totals, () => {
    check_refused(pay(), "totals.csv: line 3: {control_in_id}")
  })
}

test "wherever two quotes stray, each line that's accepted is one worker" with scenarios {
  (name, header, row) = each(
    ("timesheet.csv", "worker,hours,rate", "ID,1,2"),
    ("timesheet.csv", "hours,rate,worker", "1,2,ID"),
    ("totals.csv", "gross,worker,take_home", "1,ID,2"),
  )

  var rows = ["a", "b", "c"].map(id => "{row.replace("ID", id)}\n").join("")
  opening = each(0..rows.size)
  rows.insert(each(opening..rows.size), "\"")
  rows.insert(opening, "\"")
  timesheet = if name == "timesheet.csv" { "{header}\n{rows}" } else { "worker,hours,rate\n" }
  totals = if name == "totals.csv" { "{header}\n{rows}" } else { "worker,gross,take_home\n" }
  with_files(pension_rules, timesheet, totals, () => {
    code = pay("--new-workers --new-deductions").exit_code
    if code == 1 { return }
    expect code == 0
    expect lines_of("week-1/totals.csv")[1..].map(line => line.cut(',').0) == ["a", "b", "c"]
  })
}

test "a zero-width space doesn't make a worker who's at a ceiling into a new one" with scenarios {
  with_files(timesheet: "worker,hours,rate\ncy\u{200b},62,30\n", () => {
    check_refused(
      pay("--new-workers"),
      `"cy\u{200b}" in the timesheet and "cy" in the totals look like the same id`,
    )
  })
}

test "listing a look-alike of someone who has totals doesn't start them again" with scenarios {
  starters = "worker\ncy\u{200b}\n"
  with_files(pension_rules, only_cy, cy_and_di, starters, () => {
    expect pay(with_starters).exit_code == 0
  })

  with_files(pension_rules, "worker,hours,rate\ncy\u{200b},62,30\n", cy_and_di, starters, () => {
    check_refused(
      pay(with_starters),
      `"cy\u{200b}" in the timesheet and "cy" in the totals look like the same id`,
    )
  })
}

test "a Braille blank or a format character doesn't start a worker again" with scenarios {
  (id, shown) = each(
    ("ann\u{2800}", `ann\u{2800}`),
    ("an\u{fff9}n", `an\u{fff9}n`),
    ("ann\u{fffc}", `ann\u{fffc}`),
  )

  timesheet = "worker,hours,rate\n{id},40,20.00\n"
  with_files(gym_up_to_100, timesheet, ann_at_100, starters: "worker\n{id}\n", () => {
    check_refused(
      pay(each("--new-workers", with_starters)),
      "\"{shown}\" in the timesheet and \"ann\" in the totals look like the same id",
    )
  })
}

test "a payday is paid just if each worker's id is spelled one way" (rows: u8) with scenarios {
  var paid = List<Text>(), listed = List<Text>(), spellings = Map<Text, Set<Text>>()
  for _ in 0..2 + rows % 5 {
    name = sim.one_of(samples.names)
    id = if Sim.below(2) == 0 { Text(name) } else { samples.any_spelling(name) }
    spellings.get_or_insert(name, Set()).add(id)
    files = Sim.below(3)
    if files != 0 { paid.push_unique(id) }
    if files != 1 { listed.push_unique(id) }
  }

  files = samples.files_for(paid, listed)
  flags = Flags { new_year: false, new_workers: true, new_deductions: true }
  with_samples(files, any_piece_size(), () => {
    if spellings.all((_, ids) => ids.size == 1) { return check_against_plain(flags) }
    result = pay("--new-workers --new-deductions")
    expect result.exit_code == 1 and result.stderr.ends_with("look like the same id\n")
    expect not is_saved()
  })
}
