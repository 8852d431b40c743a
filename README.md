# Gross to Net Payroll

`payroll` is a command that turns a staffing firm's hours and hourly rates into pay slips. It adds
overtime, takes withholding and deductions in priority order, keeps to yearly ceilings, and protects a
minimum take-home amount. What a worker can't afford today is postponed to a later payday.

## Run a payday

A payday needs the firm's rules, a timesheet, and each worker's totals for the year so far. From the
top of this project, build the command and pay the example's workers:

    stet build -o tmp/payroll
    tmp/payroll --rules example/rules.json --timesheet example/timesheet.csv \
      --totals example/totals.csv --out tmp/week-1

It prints a summary:

    Paid 3 workers: 3,410.00 gross = 2,751.70 take-home + 658.30 deducted
    Postponed 1 deduction

It also makes the folder tmp/week-1, which only you can read, with three files in it:
- **slips.csv** has each worker's hours, rate, pay, deductions and take-home pay.
- **totals.csv** has the updated yearly totals.
- **postponed.csv** lists each deduction that wasn't taken in full. Here bo could pay only 4.12 of
  12.50 for the gym, and so owes 8.38.

## Run the next payday

Pass the new timesheet, **the totals that the last payday wrote,** and a new folder:

    tmp/payroll --rules example/rules.json --timesheet example/next-timesheet.csv \
      --totals tmp/week-1/totals.csv --out tmp/week-2

This time bo earns enough to pay the 8.38 too:

    Paid 2 workers: 1,200.00 gross = 942.22 take-home + 257.78 deducted
    Postponed 0 deductions

The command never replaces a folder, so remove these two before you run the example again.

Some paydays need another option:
- **To take on workers,** list their ids in a CSV file with the one column `worker`, and pass it as
  `--starters FILE`. They start at zero, and any other id that has no totals is refused. Take them off
  the list after their first payday. In place of a list, `--new-workers` starts every unknown id.
- **To add a deduction,** put it in the rules and pass `--new-deductions`, which starts it at zero.
- **On a year's first payday,** pass `--new-year`, which resets all of the totals but what's owed.
- **To leave idle workers out of the totals,** add `--drop-idle` to `--new-year`. It drops those who
  had no gross pay last year, aren't on the timesheet and owe nothing. To write off a debt, first set
  it to 0 in the totals. A dropped worker who comes back has to be taken on again.
- **On a firm's very first payday,** give totals with just the line `worker,gross,take_home`, list
  everyone as a starter, and pass `--new-deductions`.

## The files that it reads

**[The rules](example/rules.json)** are for one pay period.
- `protected_pay` is the least that a worker takes home, if they earned that much.
- `overtime` multiplies the rate for the hours after each `after_hours`, up to the next one.
- `withholding` takes each `percent` of the taxable pay `above` its amount, up to the next one.
- Each of the `deductions` is a `percent` of gross pay or a fixed `amount`, and may have a
  `yearly_ceiling`. Withholding is taken first, then the mandatory deductions, and then the
  `optional` ones. Within each group, `priority` 1 is the highest.
- A deduction with `"before_tax": true` lowers taxable pay, which the results then show. If it has a
  `before_tax_limit`, only that much of it is untaxed in a year, and the rest is taken but taxed.

**[The timesheet](example/timesheet.csv)** has the columns `worker`, `hours` and `rate`. It may also
have a column for `withholding` or any deduction, with a worker's own charge, such as `8%`, `25.00`
or `0`. An empty cell means the firm's standard charge.

**[The totals](example/totals.csv)** have `worker`, `gross` and `take_home`, and may have
`taxable_pay`. For withholding and each deduction, `NAME` is what has been paid this year, and
`NAME_owed` is what's still postponed.

Hours and money have up to two decimal places, and percentages and multipliers have up to four. Hours
go up to 744, rates to 9,999.99, multipliers to 5, and other amounts to 37,200,000. Ceilings and
totals can have 15 digits before the point.

## What it can't notice

The payday goes ahead despite each of these, and several can take a worker past a ceiling or a
before-tax limit. So check them yourself.
- **Stale totals** are taken for the latest, and **a timesheet that's paid twice,** into another
  folder, is taken for a new payday. The files have no dates.
- **A forgotten `--new-year`** leaves last year's ceilings shut, so those charges are dropped for good.
- **A mistaken `--new-year`** resets the totals in the middle of a year. Right after a real one, adding
  `--drop-idle` also drops those who were paid last year but not since.
- **`--new-deductions` restarts any deduction whose two columns were lost,** even withholding.
- **Removing the `taxable_pay` column** loses the year's taxable pay, which restarts from gross pay.
- **`0.08` with no `%` is eight cents,** and not 8%. In the rules, `1.000` is one and not a thousand.
- **A worker's own charge lasts for one payday.** If the next timesheet lacks it, they pay the standard
  charge. **A mistyped one becomes a debt:** `2500` for `25.00` takes all that it can, and the rest
  stays owed.
- **A mistyped id,** such as `CY` for `cy`, starts at zero under `--new-workers`. So does one that's
  copied to the list of starters, so make that list from your hiring records.
- **Most look-alike ids,** such as `ann` with a Cyrillic `а`, count as different workers.
- **A file that's cut exactly between rows** looks whole, so the lost workers go unpaid or lose their
  totals. So does an export that pauses while it's read, even for milliseconds. Let exports finish.

## What's proved, and what's only tested

The proofs are about one payday, and take its files as true. They start once a file has been split
into cells, and end with the text that's handed over to be saved.

**These rules of the pay are proved** in src/clerk.stet, a plain version that pays one worker at a time:
- Gross pay equals take-home pay plus deductions, to the cent.
- A payday never takes a deduction past its yearly ceiling. All of a charge is taken or postponed,
  apart from what's above the ceiling, toward which what's owed counts too.
- A worker takes home at least the protected amount, or all of their pay if that's less.
- If a deduction that's under its ceiling is cut, the worker takes home exactly that much, and nothing
  of lower priority is taken. The highest one that's cut couldn't have taken any more, even with the
  tax that would save.
- Withholding is charged on gross pay less the untaxed part of what the slip took. A before-tax
  deduction is untaxed until the year's total reaches its limit, and taxed from there on.
- Withholding is cut only if it wouldn't fit with nothing else taken, and then all pay is taxable.
- The three files agree. The totals move by just what's on the slip, the postponed list has the same
  numbers as both, and what was owed is taken or is still owed.

**These are proved of the timesheet and the totals,** when they're accepted:
- Each row is read once, in order, with the id and amounts under the columns that the header names.
- No cell of hours or money has more than two digits after the point. No id starts with `=`, `+`, `-`
  or `@`, or has a line break.
- No id is paid twice or keeps two rows. A worker who's paid gets the totals under their id, which
  `--new-year` first resets.
- A worker with no totals starts at zero, and only as a starter or under `--new-workers`. No starter
  has totals already.

**These are proved of the results,** in src/reports.stet:
- Each file's rows are exactly the plain version's, for each worker once and in order.
- Every worker who's absent from the timesheet keeps their row, but for exactly those that
  `--drop-idle` should drop. They're counted correctly, and dropping them changes no other row.
- Each amount is written so that it reads back as the same number.
- Working out the rows never overflows, crashes or hangs, unless memory runs out.

**These are only tested:**
- The rules, the starters and the options are read correctly, and they and each header's columns are
  passed on correctly. The proofs take them as they arrive.
- A CSV file is split into the right rows and cells, and no piece of a large one is lost.
- Valid files are accepted, reading never crashes, and the first mistake is the one that's reported.
- Each refusal in the next section happens, apart from those that are proved above. To the proofs, a
  worker is the bytes of their id, so someone with a second id has a second set of ceilings.
- The headers and the summary are right, and show taxable pay just when they should.
- The cores save every row in order and in the right file, and pass on who owes something from the
  slips to postponed.csv.
- The folder appears whole or not at all, despite a kill, a power cut or a second run. The compiler
  checks that files are written in no other way.

Run `stet prove --thorough` for the proofs, and `stet test --thorough --scripts` for the tests. Those
in src/command run the whole command, and compare it with a second plain version on generated files.
The scripts in test/ compare the built program with a third, on up to 100,003 workers. They try only
the widest vector instructions that the machine has. To try AVX2 on one with AVX-512, build with
`--no-avx512`, and run them in an empty folder with the program's path in `PROGRAM`.

## When it refuses

One mistake refuses the whole payday, and nothing is saved. The exit code is 1 for a mistake in a
file, 2 for a wrong or repeated option or a file that can't be read, and 3 if the folder exists already
or can't be written. These refusals may surprise you:
- **Every line of a CSV file has to end in LF or CRLF,** even the last, or it may have been cut off.
- **A file mustn't change while the files are read,** as one does that's still being exported. That
  exits with 2. A pipe is exempt, and is read to its end.
- **In a CSV file, hours or money can't have a third digit after the point,** even a zero, since
  `1.000` may mean a thousand.
- **No id or deduction's name may start with `=`, `+`, `-` or `@`,** as a spreadsheet's formulas do.
- **No id may have a line break, a tab or another control character,** since two stray quotes can join
  rows into one such id. If old totals have an id or a name that's refused, rename it there too. But
  if it holds other workers' rows, restore those instead.
- **Two ids can't differ only in unseen characters,** in the kind of a space, or in how an accent is
  joined to its letter.

## Speed

Each step runs across the workers with SIMD, in whole cents and on every core. `STET_CORES=1` keeps it
to one. `python3 bench/load.py FOLDER WORKERS` writes a weekly payday with eight deductions, and these
are its median times on a virtual machine with four cores:

| Payday | Workers | Time | Memory |
|-|-|-|-|
| As it's written | 100,000 | 0.07 s | 23 MB |
| As it's written | 2,000,000 | 0.84 s | 170 MB |
| With two deductions before tax | 2,000,000 | 0.96 s | 188 MB |
| With every cell in quotes | 2,000,000 | 1.1 s | 172 MB |
| With everyone a starter | 2,000,000 | 1.3 s | 267 MB |
| Dropping 1,000,000 idle workers | 100,000 | 0.17 s | 91 MB |

## Finding your way in the code

Start at src/main.stet. It has src/loading.stet read the files, and src/saving.stet save what
src/reports.stet writes. The calculation's steps are in src/payday.stet, and the rules that it keeps
are stated in src/clerk.stet. [NOTES.md](NOTES.md) has the rules that must always hold, and the finer
ones that this page leaves out.
