# Gross to Net Payroll

`payroll` turns a workforce's hours and rates into pay slips. It applies overtime, withholding and
deductions in priority order, keeps to yearly ceilings, and protects a minimum take-home amount. Each
step runs across the workers with SIMD, a batch at a time and on every core, in whole cents.

    stet build -o tmp/payroll
    tmp/payroll --rules example/rules.json --timesheet example/timesheet.csv \
      --totals example/totals.csv --out tmp/week-2

That prints

    Paid 3 workers: 3,410.00 gross = 2,751.70 take-home + 658.30 deducted
    Postponed 1 deduction

and makes the folder tmp/week-2, which only you can read:

| File | What it has |
|-|-|
| slips.csv | Each worker's hours, rate, base pay, overtime premium, gross pay, deductions and take-home pay |
| totals.csv | The updated yearly totals. Pass it as `--totals` on the next payday |
| postponed.csv | Each deduction that wasn't taken in full: what was due, taken and postponed |

The exit code is 1 for a mistake in a file, 2 for a wrong option or a file that can't be read, and 3
if the folder exists already or can't be written.

## Speed

`python3 bench/load.py FOLDER WORKERS` writes a weekly payday with eight deductions. On a virtual
machine whose four cores were shared with other work, it took:

| Workers | Time | Memory |
|-|-|-|
| 100,000 | 0.1 s | 24 MB |
| 2,000,000 | 1.2 s | 170 MB |

It's quickest when amounts have both decimal places and cells have no quotes. Other spellings take up
to about twice as long. A file is held whole in memory only if it's small, comes through a pipe, is
refused or has line breaks inside quotes. `STET_CORES=1` keeps the command to one core.

## The files that it reads

**[The rules](example/rules.json)** are for one pay period.
- `protected_pay` is the least that a worker takes home, if they earned that much.
- `overtime` multiplies the rate for the hours after each `after_hours`, up to the next one.
- `withholding` takes each `percent` of the gross pay `above` its amount, up to the next one.
- Each of the `deductions` is a `percent` of gross pay or a fixed `amount`, and may have a
  `yearly_ceiling`. Withholding is taken first, then the mandatory deductions, and then the
  `optional` ones. Within each group, `priority` 1 is the highest.

**[The timesheet](example/timesheet.csv)** has the columns `worker`, `hours` and `rate`. It may also
have a column for `withholding` or any deduction, with a worker's own charge, such as `8%`, `25.00`
or `0`. An empty cell means the firm's standard charge.

**[The totals](example/totals.csv)** have `worker`, `gross` and `take_home`, and two columns for
withholding and for each deduction: `NAME`, paid this year, and `NAME_owed`, postponed so far.
- A worker or a deduction that's missing from them is refused, unless you pass `--new-workers` or
  `--new-deductions` to start it at zero. For a firm's very first payday, pass both, with a file
  that has just the line `worker,gross,take_home`.
- On a year's first payday, pass `--new-year`, which resets everything but what's owed.

So that a slip's amounts fit in 32-bit vector lanes, hours go up to 744, rates to 9,999.99,
multipliers to 5, and other amounts to 37,200,000. Ceilings and totals can have 15 digits before the
point. Hours and money have up to two decimal places, and percentages and multipliers four.

## What's proved, and what's tested

These are proved of the vector calculation (src/payday.stet), for every batch of workers that it
finishes:
- Gross pay equals take-home pay plus deductions, to the cent.
- Base pay, the overtime premium and every deduction are exactly what their formulas give, written
  for one worker in unlimited whole numbers.
- Nothing is deducted above a yearly ceiling.
- A worker takes home at least the protected amount, or all of their pay if that's less.
- A deduction that's under its ceiling is cut only if no pay is left above the protected amount, and
  nothing was taken for any deduction of lower priority.
- The yearly totals move by just what's on the slip, and what was owed is taken or is still owed.

These are only tested:
- Reading and writing the files, matching each worker to their totals, keeping the numbers packed in
  memory, and that every worker is in just one batch.
- That the three files agree. A batch is worked out again for each of them.
- That the slips match two plain versions, which take every deduction and then cut from the bottom.
  src/plain.tests is tried on generated paydays, and test/workforce.py on 100,003 workers in the
  built program.
- That the whole command prints, writes and refuses just what a plain version that goes a row at a
  time does (src/plain_command.tests), on generated files with and without mistakes.
- That the folder appears whole or not at all, despite a kill, a power cut or a second run.

That the sums fit in their lanes, and that the columns line up, is checked at run time.
[NOTES.md](NOTES.md) has the decisions that the spec left open.
