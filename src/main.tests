// These tests run the real main on a simulated machine.
import server/scenarios {
  CommandResult, check_all_or_nothing, check_concurrent, main_host, read_file, run_command,
  write_file,
}
import sim
import ./plain_command { Flags, control_in_id, cut_off }
import ./samples

const example: [(Str, [u8])] = embed "../example/"
const inputs = "--rules rules.json --timesheet timesheet.csv --totals totals.csv"
const totals_header = "worker,gross,take_home,withholding,withholding_owed,social,social_owed,pension,pension_owed,gym,gym_owed"

fn with_example(piece_size: PieceSize = source.usual_piece_size, scene: fn()) {
  scenarios.run(() => command(piece_size), autostart: false, () => {
    for (name, contents) in example { write_file(name, contents) }
    scene()
  })
}

fn lines_of(path: Str) -> List<Text> {
  text = read_file(path) else panic("the file is missing")
  text.lines().map(line => Text(line))
}

// A smaller firm than the example's. Only cy and di have totals, and cy is at the one ceiling.
fn with_small_firm(scene: fn()) {
  with_example(() => {
    write_file(
      "rules.json",
      `{"protected_pay":200,"overtime":[{"after_hours":40,"multiplier":1.5}],`
        + `"withholding":[{"above":150,"percent":10}],"deductions":`
        + `[{"name":"pension","priority":1,"optional":true,"percent":5,"yearly_ceiling":2500}]}`,
    )
    write_file("timesheet.csv", "worker,hours,rate\ncy,40,30.00\n")
    write_file("totals.csv", small_totals)
    scene()
  })
}

const small_totals = """
  worker,gross,take_home,withholding,withholding_owed,pension,pension_owed
  cy,50000.00,43000.00,4500.00,0.00,2500.00,0.00
  di,200.00,200.00,0.00,5.00,0.00,10.00

  """

// Runs the command, and expects it to print only this message and to save nothing.
fn check_refused(message: Str, options: Str = "") {
  expect run_command("{inputs} --out paid {options}")
    == CommandResult { exit_code: 1, stderr: "payroll: {system.unquoted_line(message)}\n" }
  expect read_file("paid/slips.csv") is none
}

test "a rate that's cut short isn't paid" with scenarios {
  with_small_firm(() => {
    write_file("timesheet.csv", "worker,hours,rate\ncy,62,3")
    check_refused("timesheet.csv: {cut_off}")
  })
}

test "a debt that's cut short isn't carried forward" with scenarios {
  with_small_firm(() => {
    write_file("totals.csv", small_totals[..small_totals.size - 5])
    check_refused("totals.csv: {cut_off}")
  })
}

test "a header needs its line ending too, but an empty file has no line to end" with scenarios {
  with_small_firm(() => {
    write_file("timesheet.csv", "worker,hours,rate{each("", "\r")}")
    check_refused("timesheet.csv: {cut_off}")
    write_file("timesheet.csv", "")
    check_refused(`timesheet.csv: there's no "worker" column`)
  })
}

const with_starters = "--starters starters.csv"

// Adds fields to one of the deductions in the rules.
fn add_to_rules(name: Str, fields: Str) {
  text = read_file("rules.json") else panic("the file is missing")
  write_file("rules.json", text.replace("\"{name}\"", "\"{name}\", {fields}"))
}

const drop_idle = "--new-year --drop-idle"
const gym_header = "worker,gross,take_home,withholding,withholding_owed,gym,gym_owed"

// Of those who aren't on the timesheet, cy earned a cent, and dinah and edwin are idle.
const last_year = """
  {gym_header}
  dinah,0.00,0.00,0.00,0.00,0.00,0.00
  ann,800.00,710.00,80.00,0.00,10.00,0.00
  bo,0.00,0.00,0.00,0.00,0.00,0.00
  cy,0.01,0.01,0.00,0.00,0.00,0.00
  edwin,0,0,0,0,0,0

  """

fn with_idle_workers(scene: fn()) {
  with_example(() => {
    write_file(
      "rules.json",
      `{"protected_pay":200.00,"overtime":[],"withholding":[{"above":0,"percent":10}],`
        + `"deductions":[{"name":"gym","priority":1,"optional":true,"amount":10.00}]}`,
    )
    write_file("timesheet.csv", "worker,hours,rate\nann,40,20.00\nbo,20,20.00\n")
    write_file("totals.csv", last_year)
    scene()
  })
}

// The files of a firm whose one deduction has a ceiling of 100.00, which ann has reached.
fn with_ann_at_her_ceiling(scene: fn()) {
  with_idle_workers(() => {
    add_to_rules("gym", `"yearly_ceiling": 100.00`)
    write_file("timesheet.csv", "worker,hours,rate\nann,40,20.00\n")
    write_file("totals.csv", anns_totals)
    scene()
  })
}

const anns_totals = "{gym_header}\nann,8000.00,7100.00,800.00,0.00,100.00,0.00\n"

fn check_repeated(line: Str, option: Str) {
  expect run_command(line)
    == CommandResult { exit_code: 2, stderr: "payroll: {option} was given twice (see --help)\n" }
  expect read_file("paid/slips.csv") is none
}

test "a second timesheet doesn't leave the first one's workers unpaid" with scenarios {
  with_ann_at_her_ceiling(() => {
    write_file("totals.csv", "{anns_totals}bo,0.00,0.00,0.00,0.00,0.00,0.00\n")
    write_file("north.csv", "worker,hours,rate\nbo,40,20.00\n")
    check_repeated("{inputs} --out paid --timesheet north.csv", "--timesheet")
  })
}

test "no option may be given twice, even with the same value" with scenarios {
  starting = each("--new-workers", "--starters=starters.csv")
  line = "{inputs} --out paid {drop_idle} --new-deductions {starting}"
  words = line.words().list()
  at = each(0..words.size)
  if not words[at].starts_with("--") { return }
  value = if words.get(at + 1) is some(next) and not next.starts_with("--") {
    "={next}"
  } else {
    ""
  }

  with_ann_at_her_ceiling(() => {
    write_file("starters.csv", "worker\n")
    check_repeated("{line} {words[at]}{value}", words[at].cut('=').0)
    expect run_command(line).exit_code == 0
  })
}

test "each failure has its exit code, and writes nothing" with scenarios {
  with_example(() => {
    expect run_command(inputs).exit_code == 2
    expect run_command("{inputs.replace("rules.json", "x")} --out paid")
      == CommandResult { exit_code: 2, stderr: "payroll: \"x\": no such file or folder\n" }

    write_file("timesheet.csv", "worker,hours,rate\nann,1,1\nann,1,1\n")
    expect run_command("{inputs} --out paid") == CommandResult {
      exit_code: 1,
      stderr: "payroll: timesheet.csv: line 3: \"ann\" is listed twice\n",
    }

    expect read_file("paid/slips.csv") is none
  })
}

test "an earlier payday is never replaced" with scenarios {
  with_example(() => {
    expect run_command("{inputs} --out paid").exit_code == 0
    slips = read_file("paid/slips.csv")
    write_file("timesheet.csv", "worker,hours,rate\n")
    expect run_command("{inputs} --out paid")
      == CommandResult { exit_code: 3, stderr: "payroll: paid: it already exists\n" }
    expect read_file("paid/slips.csv") == slips
  })
}

test "whatever fails, all three files are written or none is" with scenarios {
  with_example(() => check_all_or_nothing("{inputs} --out paid"))
}

// With pieces this small, each worker is a batch, and other cores prepare the files' parts.
fn with_many_batches(scene: fn()) {
  with_example(16, () => {
    write_file(
      "timesheet.csv",
      "worker,hours,rate\n" + List.filled_by(13, n => "worker {n},10.00,21.00\n").join(""),
    )
    scene()
  })
}

test "several cores also write all three files or none" with scenarios {
  set_time_limit(120s)
  with_many_batches(() => check_all_or_nothing("{inputs} --out paid --new-workers"))
}

test "the other cores stop when the folder can't be written" with scenarios {
  with_many_batches(() => {
    expect run_command("{inputs} --out paid --new-workers").exit_code == 0
    expect run_command("{inputs} --out paid --new-workers")
      == CommandResult { exit_code: 3, stderr: "payroll: paid: it already exists\n" }
  })
}

test "two paydays that race for one folder don't get mixed" with scenarios {
  with_example(() => {
    write_file("other.csv", "worker,hours,rate\nbo,25,16\n")
    other = inputs.replace("timesheet.csv", "other.csv")
    check_concurrent("{inputs} --out paid", "{other} --out paid", busy: ["in progress"])
  })
}

test "a damaged file is paid or refused, and never crashes the command" (
  which: u8,
  position: u16,
  new_byte: u8?,
) with scenarios {
  (name, contents) = example[which % example.size]
  var damaged = copy contents
  at = position % damaged.size
  if new_byte is some(byte) { damaged[at] = byte } else { damaged.truncate(at) }
  with_example(() => {
    write_file(name, damaged)
    code = run_command("{inputs} --out paid").exit_code
    expect if damaged.utf8() is none { code == 2 } else { code is 0 | 1 }
    expect (read_file("paid/slips.csv") is not none) == (code == 0)
  })
}

fn any_piece_size() -> PieceSize { sim.one_of([16, 100, 400, source.usual_piece_size]) }

// Runs the command on these files, and expects all that the plain version prints and writes.
fn check_against_plain(files: samples.Files, flags: Flags) {
  write_file("timesheet.csv", files.timesheet)
  write_file("totals.csv", files.totals)
  var line = "{inputs} --out paid"
  if flags.new_year { line.add(" --new-year") }
  if flags.drop_idle { line.add(" --drop-idle") }
  if flags.new_workers { line.add(" --new-workers") }
  if flags.new_deductions { line.add(" --new-deductions") }
  if files.starters is some(list) {
    write_file("starters.csv", list)
    line.add(" {with_starters}")
  }

  result = run_command(line)

  firm = rules_file.read(read_file("rules.json") else "") catch _ { panic("the rules are valid") }
  paid = plain_command.run(
    firm, files.timesheet, files.totals, files.starters, flags,
  ) catch refusal {
    stderr = "payroll: {system.unquoted_line(refusal.message)}\n"
    expect result == CommandResult { exit_code: 1, stderr }
    expect read_file("paid/slips.csv") is none
    return
  }

  expect result == CommandResult { stdout: paid.summary }
  expect read_file("paid/slips.csv") == paid.slips
  expect read_file("paid/totals.csv") == paid.totals
  expect read_file("paid/postponed.csv") == paid.postponed
}

// Leaves just these bytes of a sound file. Only a cut between rows may go unnoticed.
fn check_cut(name: Str, kept: [u8]) {
  write_file(name, kept)
  if kept.utf8() is none {
    expect run_command("{inputs} --out paid")
      == CommandResult { exit_code: 2, stderr: "payroll: \"{name}\": it isn't UTF-8 text\n" }
  } else if not kept.ends_with("\n") {
    check_refused("{name}: {cut_off}")
  } else if kept.count(byte => byte == '"') % 2 == 1 {
    result = run_command("{inputs} --out paid")
    expect result.exit_code == 1 and result.stderr.contains("{name}: a quote isn't closed")
  }
}

test "nobody is paid from a file that stops partway through a line" (workers: u8) with scenarios {
  files = samples.any_files(workers % 12, most_mistakes: 0, with_new: false)
  texts = [("timesheet.csv", files.timesheet), ("totals.csv", files.totals)]
  (name, whole) = sim.one_of(texts)
  kept = whole.bytes[..1 + Sim.below(whole.size)]
  with_example(any_piece_size(), () => {
    for (path, text) in texts { write_file(path, text) }
    check_cut(name, kept)
  })
}

test "a cut inside a character, a CRLF or quotes is refused too" with scenarios {
  whole = "worker,hours,rate\r\ncy,62,30.00\r\n\"zo\né\",1,\"2\"\r\n"
  kept = whole.bytes[..each(1..whole.size)]
  with_example(each(16, source.usual_piece_size), () => check_cut("timesheet.csv", kept))
}

const input_names = ["rules.json", "timesheet.csv", "totals.csv", "starters.csv"]

type Change = grows | shrinks | is_rewritten | is_removed

fn change_file(name: Str, change: Change) {
  text = read_file(name) else panic("the file is missing")
  main_host().edit_disk(disk => match change {
    // Writing to `files` leaves the time as it was.
    :grows => disk.files[name].push('\n')
    :shrinks => disk.files[name].truncate(text.size - 1)
    :is_rewritten => disk.write_file(name, text)
    :is_removed => _ = disk.files.swap_remove(name)
  })
}

// Keeps each file's size and time, but no payday that reads any more of it can be paid.
fn spoil_inputs() {
  main_host().edit_disk(disk => {
    for name in input_names { disk.files[name].fill('?') }
  })
}

test "any change to any file is refused, until all of them have been read" with scenarios {
  (name, change) = (each(input_names), each(Change.all))
  piece_size = each(64, source.usual_piece_size)

  // The command starts with a look at each file.
  var operation = input_names.size, is_paid = false
  while not is_paid {
    operation += 1
    with_example(piece_size, () => {
      write_file("starters.csv", "worker\neve\n")
      undisturbed = run_command("{inputs} --out undisturbed {with_starters}")
      (result, _) = sim.pause_at_file_operation(
        operation,
        1m,
        () => run_command("{inputs} --out paid {with_starters}"),
        _ => {
          spoil_inputs()
          change_file(name, change)
        },
      )

      is_paid = read_file("paid/slips.csv") is not none
      if is_paid {
        expect result == undisturbed
      } else {
        stderr = "payroll: \"{name}\": it has changed since it was read\n"
        expect result == CommandResult { exit_code: 2, stderr }
      }
    })
  }
}

test "the parts are written in order, whichever core finishes first" with scenarios {
  // More parts than are ever under way at once, and something postponed in each.
  ids = List.filled_by(70, number => "worker {number}")
  files = samples.Files {
    timesheet: "worker,hours,rate\n" + ids.map(id => "{id},10.00,21.00\n").join(""),
    totals: "worker,gross,take_home\n" + ids.reversed().map(id => "{id},{id[7..]},0\n").join(""),
  }

  flags = Flags { new_year: false, new_workers: false, new_deductions: true }
  with_example(16, () => simulate(only: [], () => check_against_plain(files, flags)))
}
