// What the tests in this folder share. They run the real command on a simulated machine.
import system
import server/scenarios { CommandResult, read_file, run_command, write_file }
import ../main
import ../source { PieceSize }

pub const example_rules: Str = embed "../../example/rules.json"
pub const example_timesheet: Str = embed "../../example/timesheet.csv"
pub const example_totals: Str = embed "../../example/totals.csv"

pub const totals_header = "worker,gross,take_home,withholding,withholding_owed,social,social_owed,pension,pension_owed,gym,gym_owed"

// A smaller firm than the example's, whose one deduction is a pension of 5%, up to 2,500.00.
pub const pension_rules = `{"protected_pay":200,"overtime":[{"after_hours":40,"multiplier":1.5}],`
  + `"withholding":[{"above":150,"percent":10}],"deductions":`
  + `[{"name":"pension","priority":1,"optional":true,"percent":5,"yearly_ceiling":2500}]}`

// Totals for those rules, in which cy is at the ceiling.
pub const cy_and_di = """
  worker,gross,take_home,withholding,withholding_owed,pension,pension_owed
  cy,50000.00,43000.00,4500.00,0.00,2500.00,0.00
  di,200.00,200.00,0.00,5.00,0.00,10.00

  """

pub const only_cy = "worker,hours,rate\ncy,40,30.00\n"

// A firm with no overtime, which withholds 10% and charges 10.00 for the gym.
pub const gym_rules =
  `{"protected_pay":200.00,"overtime":[],"withholding":[{"above":0,"percent":10}],`
    + `"deductions":[{"name":"gym","priority":1,"optional":true,"amount":10.00}]}`

pub const gym_header = "worker,gross,take_home,withholding,withholding_owed,gym,gym_owed"

// The same firm with a ceiling, and totals in which ann has reached it.
pub const gym_up_to_100 = with_fields(gym_rules, "gym", `"yearly_ceiling": 100.00`)
pub const ann_at_100 = "{gym_header}\nann,8000.00,7100.00,800.00,0.00,100.00,0.00\n"

pub const only_ann = "worker,hours,rate\nann,40,20.00\n"

pub const inputs = "--rules rules.json --timesheet timesheet.csv --totals totals.csv"
pub const with_starters = "--starters starters.csv"

// Runs `scene` on a machine that has just these files. One that a test leaves out is the example's.
pub fn with_files(
  rules: Str = example_rules,
  timesheet: Str = example_timesheet,
  totals: Str = example_totals,
  starters: Text? = none,
  piece_size: PieceSize = source.usual_piece_size,
  scene: fn(),
) {
  scenarios.run(() => main.command(piece_size), autostart: false, () => {
    write_file("rules.json", rules)
    write_file("timesheet.csv", timesheet)
    write_file("totals.csv", totals)
    if starters is some(list) { write_file("starters.csv", list) }
    scene()
  })
}

// Adds fields to one of the deductions in these rules.
pub fn with_fields(rules: Str, name: Str, fields: Str) -> Text {
  rules.replace("\"{name}\"", "\"{name}\", {fields}")
}

// Runs the first payday, which is saved in the folder week-1.
pub fn pay(options: Str = "") -> CommandResult { run_command("{inputs} --out week-1 {options}") }

// Runs a later week's payday, from the totals of the week before.
pub fn pay_week(week: Int, timesheet: Str, options: Str = "") -> CommandResult {
  write_file("next.csv", timesheet)
  totals = "week-{week - 1}/totals.csv"
  run_command(
    "--rules rules.json --timesheet next.csv --totals {totals} --out week-{week} {options}"
  )
}

pub fn is_saved(week: Int = 1) -> Bool { read_file("week-{week}/slips.csv") is not none }

// Expects that the command printed only this message, and saved nothing for that week.
pub fn check_refused(result: CommandResult, message: Str, exit_code: Int = 1, week: Int = 1) {
  expect result == CommandResult { exit_code, stderr: "payroll: {system.unquoted_line(message)}\n" }
  expect not is_saved(week)
}

pub fn lines_of(path: Str) -> List<Text> {
  text = read_file(path) else panic("the file is missing")
  text.lines().map(line => Text(line))
}
