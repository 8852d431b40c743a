// Compares the whole command with its plain version, in plain_command.tests.
import sim
import server/scenarios { CommandResult, read_file }
import ../plain_command { Flags }
import ../rules_file
import ../samples { Files }
import ../source { PieceSize }
import ./harness {
  check_refused, example_rules, pay, pay_week, totals_header, with_fields, with_files,
  with_starters,
}

pub fn any_piece_size() -> PieceSize { sim.one_of([16, 100, 400, source.usual_piece_size]) }

pub fn with_samples(files: Files, piece_size: PieceSize, rules: Str = example_rules, scene: fn()) {
  with_files(rules, files.timesheet, files.totals, files.starters, piece_size, scene)
}

fn text_of(path: Str) -> Text { read_file(path) else panic("the file is missing") }

// Runs the command on the machine's files, and expects all that the plain version prints and
// writes.
pub fn check_against_plain(flags: Flags) {
  starters = read_file("starters.csv")
  var options = ""
  if flags.new_year { options.add(" --new-year") }
  if flags.drop_idle { options.add(" --drop-idle") }
  if flags.new_workers { options.add(" --new-workers") }
  if flags.new_deductions { options.add(" --new-deductions") }
  if starters is not none { options.add(" {with_starters}") }

  firm = rules_file.read(text_of("rules.json")) catch _ { panic("the rules are valid") }
  (timesheet, totals) = (text_of("timesheet.csv"), text_of("totals.csv"))
  paid = plain_command.run(firm, timesheet, totals, starters, flags) catch refusal {
    return check_refused(pay(options), refusal.message)
  }

  expect pay(options) == CommandResult { stdout: paid.summary }
  expect read_file("week-1/slips.csv") == paid.slips
  expect read_file("week-1/totals.csv") == paid.totals
  expect read_file("week-1/postponed.csv") == paid.postponed
}

test "generated files are paid as the plain version pays them" (
  workers: u8,
  new_year: Bool,
  with_new: Bool,
) with scenarios {
  flags = Flags { new_year, new_workers: with_new, new_deductions: with_new }
  files = samples.any_files(workers % 40, most_mistakes: 0, with_new)
  with_samples(files, any_piece_size(), () => check_against_plain(flags))
}

test "any of the deductions may be before tax, as in the plain version" (
  workers: u8,
  new_year: Bool,
  with_new: Bool,
) with scenarios {
  flags = Flags { new_year, new_workers: with_new, new_deductions: with_new }
  files = samples.any_files(workers % 40, most_mistakes: 0, with_new)
  var rules = Text(example_rules)
  for name in ["social", "pension", "gym"] {
    rules = with_fields(rules, name, samples.any_taxation())
  }

  with_samples(files, any_piece_size(), rules, () => check_against_plain(flags))
}

test "the first mistake is reported as the plain version reports it" (
  workers: u8,
  flags: Flags,
  with_new: Bool,
) with scenarios {
  files = samples.any_files(workers % 20, most_mistakes: workers % 3, with_new)
  with_samples(files, any_piece_size(), () => check_against_plain(flags))
}

test "a payday at every limit is paid, though the next one refuses its totals" with scenarios {
  most = ",999999999999999.99".repeat(10)
  timesheet = "worker,hours,rate,withholding,gym\nann,744.00,9999.99,100%,37200000.00\n"
  totals = "{totals_header}\nann{most}\nbo{most}\n"
  with_files(example_rules.replace("1.5", "5"), timesheet, totals, () => {
    check_against_plain(Flags { new_year: false, new_workers: false, new_deductions: false })
    next = pay_week(2, timesheet)
    expect next.exit_code == 1 and next.stderr.contains("line 2: gross: expected 0.00 to 999")
  })
}
