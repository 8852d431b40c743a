// The command: reads the firm's three files, runs the payday, and saves three files in a new
// folder.
import cli
import io
import system
import ./input { Mistake }
import ./rules_file
import ./saving
import ./timesheet_file
import ./totals_file
import ./workforce { Workforce }

// Calculates a payday's slips, the updated yearly totals and the deductions that were postponed.
data Options {
  rules: cli.File,  // the firm's overtime, withholding and deductions, as JSON
  timesheet: cli.File,  // each worker's hours and rate, as CSV
  totals: cli.File,  // each worker's totals so far, as CSV
  out: cli.File,  // a new folder for slips.csv, totals.csv and postponed.csv
  new_year: Bool,  // this is the year's first payday, so reset the totals but keep what's owed
  new_workers: Bool,  // start at zero any worker who has no row in the totals
  new_deductions: Bool,  // start at zero any deduction that has no columns in the totals
}

Options is cli.Cli { out as "--out FOLDER" }

type Failure = refused(Text) | read_failed(Text) | write_failed(Text)

fn load<T: Owned>(file: cli.File, parse: fn(Str) -> T fails Mistake) -> T {
  text = io.read_text(file.path()) catch e { fail Failure.read_failed("{e}") }
  parse(text) catch e { fail Failure.refused("{file.path().text()}: {e.message}") }
}

fn run(options: Options) {
  firm = load(options.rules, text => rules_file.read(text))
  names = firm.deductions.map(deduction => deduction.name)
  var (workers, sheet) = load(options.timesheet, text => timesheet_file.read(text, names))
  may_be_new = totals_file.MayBeNew {
    workers: options.new_workers,
    deductions: options.new_deductions,
  }

  loaded = load(options.totals, text => totals_file.read(text, names, edit workers, may_be_new))

  so_far = if options.new_year { loaded.so_far.for_new_year() } else { loaded.so_far }
  folder = options.out.path()
  summary = saving.save(folder, firm, Workforce { ids: workers.ids(), sheet, so_far }) catch e {
    fail Failure.write_failed("{folder.text()}: {e}")
  }

  Console.print(summary)
  if loaded.new_workers > 0 {
    Console.print("Started {loaded.new_workers.with_noun("new worker", "new workers")} at zero")
  }
}

fn report_error(exit_code: u8, message: Str) -> u8 {
  io.report(exit_code, "payroll: {system.unquoted_line(message)}")
}

fn main() -> u8 {
  options = cli.read<Options>("payroll") catch e { return cli.report(e) }
  run(options) catch failure {
    return match failure {
      :refused(message) => report_error(1, message)
      :read_failed(message) => report_error(2, message)
      :write_failed(message) => report_error(3, message)
    }
  }

  0
}
