// The command: reads the firm's files, runs the payday, and saves three files in a new folder.
import cli
import cores
import file_trees
import io
import system
import ./input { Flawed, Mistake }
import ./lookalikes
import ./rules_file
import ./saving
import ./source { PieceSize, Source }
import ./starters_file
import ./starting { MayStart }
import ./timesheet_file
import ./totals_file
import ./watched { Watched }
import ./workforce { Workforce }

// Rule 7 in NOTES.md rests on this: the only way to write is the library's all-or-nothing folder.
claim never uses files except [
  files.read,
  file_trees.save_tree_with,
  file_trees.TreeWriter.add_file,
]

// Calculates a payday's slips, the updated yearly totals and the deductions that were postponed.
data Options {
  rules: cli.File,  // the firm's overtime, withholding and deductions, as JSON
  timesheet: cli.File,  // each worker's hours and rate, as CSV
  totals: cli.File,  // each worker's totals so far, as CSV
  out: cli.File,  // a new folder for slips.csv, totals.csv and postponed.csv
  new_year: Bool,  // this is the year's first payday, so reset the totals but keep what's owed
  drop_idle: Bool,  // at a new year, drop workers with no pay, no debt and no row on the timesheet
  starters: cli.File?,  // the new workers who may start at zero, as CSV
  new_workers: Bool,  // start at zero any worker who has no row in the totals
  new_deductions: Bool,  // start at zero any deduction that has no columns in the totals
}
  where starters is none or not new_workers,
    "pass either --starters or --new-workers, but not both",
    new_year or not drop_idle, "--drop-idle needs --new-year"

Options is cli.Cli { out as "--out FOLDER" }

fn read_options() -> Options {
  options = cli.read<Options>("payroll")

  // The library's `reject_repeats` lets a flag through. It accepts no value that starts with a dash
  // as a word of its own, so each of these words is an option.
  var seen = Set<Text>()
  for word in Env.args() {
    name = word.cut('=').0
    if name.starts_with("--") and not seen.add(name) {
      fail cli.invalid("payroll", "{system.unquoted_line(name)} was given twice")
    }
  }

  options
}

type Failure = refused(Text) | read_failed(Text) | write_failed(Text)

// Every file that the payday reads.
data Inputs { rules: Watched, timesheet: Watched, totals: Watched, starters: Watched? }

fn Inputs.watch(options: Options) -> Inputs {
  Inputs {
    rules: Watched(options.rules.path()),
    timesheet: Watched(options.timesheet.path()),
    totals: Watched(options.totals.path()),
    starters: if options.starters is some(list) { Watched(list.path()) } else { none },
  }
}

fn Inputs.check_unchanged(self) {
  @rules.check_unchanged()
  @timesheet.check_unchanged()
  @totals.check_unchanged()
  if @starters is some(list) { list.check_unchanged() }
}

inline fn load<T: Owned>(file: Watched, parse: fn(take Text) -> T fails Mistake) -> T {
  text = file.read_text()
  parse(text) catch e { fail Failure.refused("{file.path.text()}: {e.message}") }
}

inline fn load_csv<T: Owned>(
  file: Watched,
  piece_size: PieceSize,
  read: fn(Source) -> T fails Flawed | Mistake,
  check: fn(Str) fails Mistake,
) -> T {
  source.read_large_file(file, piece_size, read)
    else load(file, text => source.read_text(text, piece_size, read, check))
}

fn who_may_start(options: Options, files: Inputs) -> MayStart {
  list = files.starters else return if options.new_workers { :anyone } else { :nobody }
  :only(load(list, text => starters_file.read(list.path.text(), text)))
}

fn load_workforce(options: Options, files: Inputs, piece_size: PieceSize) -> Workforce {
  firm = load(files.rules, text => rules_file.read(text))
  names = firm.deductions.map(deduction => deduction.name)
  (roster, index) = load_csv(
    files.timesheet,
    piece_size,
    file => timesheet_file.read(file, names),
    text => timesheet_file.check(text, names),
  )

  may_be_new = totals_file.MayBeNew {
    workers: who_may_start(options, files),
    deductions: options.new_deductions,
  }

  ledger = load_csv(
    files.totals,
    piece_size,
    file => totals_file.read(file, names, roster.ids, index, may_be_new, firm.has_before_tax()),
    text => totals_file.check(text, names, may_be_new),
  )

  lookalikes.check(roster.ids, ledger.absent_ids) catch e { fail Failure.refused(e.message) }
  Workforce(firm, roster, ledger, options.new_year, options.drop_idle)
}

// Finding workers in a large workforce is quicker in huge pages, but a small one would waste them.
const huge_totals_size = 64 << 20

fn load_unchanged(options: Options, piece_size: PieceSize) -> Workforce {
  files = Inputs.watch(options)
  if (files.totals.first?.size else 0) >= huge_totals_size { cores.use_huge_pages() }

  workers = load_workforce(options, files, piece_size) catch e {
    // A file that's half written may only seem to have a mistake, or to disagree with another.
    files.check_unchanged()
    fail e
  }

  files.check_unchanged()
  workers
}

fn run(options: Options, piece_size: PieceSize) {
  workers = load_unchanged(options, piece_size) catch io.Error(e) {
    fail Failure.read_failed("{e}")
  }

  folder = options.out.path()
  summary = saving.save(folder, workers) catch e {
    fail Failure.write_failed("{folder.text()}: {e}")
  }

  Console.print(summary)
  new_workers = workers.ledger.new_workers
  if new_workers > 0 {
    Console.print("Started {new_workers.with_noun("new worker", "new workers")} at zero")
  }

  if options.drop_idle {
    Console.print("Dropped {workers.count_dropped().with_noun("idle worker", "idle workers")}")
  }
}

fn report_error(exit_code: u8, message: Str) -> u8 {
  io.report(exit_code, "payroll: {system.unquoted_line(message)}")
}

// Tests pass a small size, so that small files have many pieces.
pub fn command(piece_size: PieceSize) -> u8 {
  options = read_options() catch e { return cli.report(e) }
  run(options, piece_size) catch failure {
    return match failure {
      :refused(message) => report_error(1, message)
      :read_failed(message) => report_error(2, message)
      :write_failed(message) => report_error(3, message)
    }
  }

  0
}

fn main() -> u8 { command(source.usual_piece_size) }
