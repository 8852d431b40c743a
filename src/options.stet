// The command line. The comments on Options are what --help prints.
import cli
import system

// Calculates a payday's slips, the updated yearly totals and the deductions that were postponed.
pub data Options {
  rules: cli.File,  // the firm's overtime, withholding and deductions, as JSON
  timesheet: cli.File,  // each worker's hours and rate, as CSV
  totals: cli.File,  // each worker's totals so far, as CSV
  out: cli.File,  // a new folder for slips.csv, totals.csv and postponed.csv
  new_year: Bool,  // this is the year's first payday, so reset the totals but keep what's owed
  drop_idle: Bool,  // at a new year, drop workers with no pay, no debt and no row on the timesheet
  starters: cli.File?,  // the new workers who may start at zero, as CSV
  new_workers: Bool,  // start at zero any worker who has no row in the totals
  new_deductions: Bool,  // start at zero any deduction that has no columns in the totals
}
  where starters is none or not new_workers,
    "pass either --starters or --new-workers, but not both",
    new_year or not drop_idle, "--drop-idle needs --new-year"

Options is cli.Cli { out as "--out FOLDER" }

pub fn read_options() -> Options {
  options = cli.read<Options>("payroll")

  // The library's `reject_repeats` lets a flag through. It accepts no value that starts with a dash
  // as a word of its own, so each of these words is an option.
  var seen = Set<Text>()
  for word in Env.args() {
    name = word.cut('=').0
    if name.starts_with("--") and not seen.add(name) {
      fail cli.invalid("payroll", "{system.unquoted_line(name)} was given twice")
    }
  }

  options
}
