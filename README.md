# Gross to Net Payroll

`payroll` turns a workforce's hours and rates into pay slips. It applies overtime, withholding and
deductions in priority order, keeps to yearly ceilings, and protects a minimum take-home amount. Each
step runs across the workers with SIMD, a batch at a time and on every core, in whole cents.

    stet build -o tmp/payroll
    tmp/payroll --rules example/rules.json --timesheet example/timesheet.csv \
      --totals example/totals.csv --out tmp/week-2

That prints

    Paid 3 workers: 3,410.00 gross = 2,751.70 take-home + 658.30 deducted
    Postponed 1 deduction

and makes the folder tmp/week-2, which only you can read:

| File | What it has |
|-|-|
| slips.csv | Each worker's hours, rate, base pay, overtime premium, gross pay, taxable pay (see below), deductions and take-home pay |
| totals.csv | The updated yearly totals. Pass it as `--totals` on the next payday |
| postponed.csv | Each deduction that wasn't taken in full: what was due, taken and postponed |

The exit code is 1 for a mistake in a file, 2 for a wrong or repeated option or a file that can't be
read or has changed, and 3 if the folder exists already or can't be written. The summary is printed
last, so if that fails (101, or 141 for a closed pipe), the payday has been saved all the same. A run
that's killed may leave a folder `.partial-tree-of-NAME` beside its own, which the next run with that
`--out` removes.

## Speed

`python3 bench/load.py FOLDER WORKERS` writes a weekly payday with eight deductions. On a virtual
machine whose four cores were shared with other work, it took:

| Workers | Time | Memory |
|-|-|-|
| 100,000 | 0.1 s | 24 MB |
| 2,000,000 | 1.2 s | 170 MB |

With its rules-before-tax.json, which takes two of them before tax, it took up to a quarter longer,
and 20 MB more for the larger size.

It's quickest when amounts have both decimal places and cells have no quotes. Other spellings take up
to about twice as long. A file is held whole in memory only if it's small, comes through a pipe or is
refused. `STET_CORES=1` keeps the command to one core.

A list of starters is read whole, on one core. With one worker in a hundred on it, that costs too
little to measure. Listing all 100,000 adds 0.03 s, and all 2,000,000 adds 0.8 s and 190 MB.

`--drop-idle` costs too little to measure. Dropping 777,997 of 1,133,857 rows, while paying 100,000
workers, took 0.2 s and 93 MB.

## The files that it reads

**[The rules](example/rules.json)** are for one pay period.
- `protected_pay` is the least that a worker takes home, if they earned that much.
- `overtime` multiplies the rate for the hours after each `after_hours`, up to the next one.
- `withholding` takes each `percent` of the taxable pay `above` its amount, up to the next one.
- Each of the `deductions` is a `percent` of gross pay or a fixed `amount`, and may have a
  `yearly_ceiling`. Withholding is taken first, then the mandatory deductions, and then the
  `optional` ones. Within each group, `priority` 1 is the highest.
- A deduction with `"before_tax": true` lowers taxable pay. It may then have a `before_tax_limit`,
  written like a ceiling. Only that much of it is untaxed in a year. The rest is taken, but taxed.

**[The timesheet](example/timesheet.csv)** has the columns `worker`, `hours` and `rate`. It may also
have a column for `withholding` or any deduction, with a worker's own charge, such as `8%`, `25.00`
or `0`. An empty cell means the firm's standard charge.

**[The totals](example/totals.csv)** have `worker`, `gross` and `take_home`, and two columns for
withholding and for each deduction: `NAME`, paid this year, and `NAME_owed`, postponed so far.
- A worker who's missing from them is refused, unless they're a starter (see below). So is a
  deduction, unless you pass `--new-deductions` to start it at zero. For a firm's very first payday,
  pass that, list everyone as a starter, and give totals with just the line `worker,gross,take_home`.
- On a year's first payday, pass `--new-year`, which resets everything but what's owed.

**Idle workers** stay in the totals until you pass `--drop-idle`, which needs `--new-year`. A worker is
idle if their `gross` is zero in the totals that are read, before the reset, and they aren't on the
timesheet. A cent of pay keeps a worker, and so does a row with no hours. totals.csv then leaves out
the idle, and the summary ends by counting the rows that were left out:

    Dropped 1,250 idle workers

- **An idle worker who owes anything keeps their row,** since it's the only record of the debt. To
  write the debt off and have them dropped, set their `_owed` amounts to 0 first.
- Idle workers' rows are checked like any others, so one can't be a starter on the day they're dropped.
- A dropped worker who comes back on a later payday is new, so list them as a starter.

**Taxable pay** is gross pay less what the slip really takes before tax, within those limits. The
withholding bands, and a worker's own withholding percentage, apply to it. **Every other percentage is
of gross pay.** When pay is short, cutting a before-tax deduction raises the withholding, and the
command allows for that, to the cent.

It's reported when any deduction is before tax, or the totals have a `taxable_pay` column. slips.csv
and totals.csv then have that column, after `gross`, and the summary has a second line:

    Withheld 7.21 on 222.09 taxable pay

Totals that lack the column need no option. Each worker's figure starts at their yearly gross, even if
they aren't paid that day. So **removing the column loses the year's taxable pay,** with no warning.

**The starters** are the workers who may start at zero. To take on workers, list their ids in a CSV
file with the one column `worker`, and pass it as `--starters starters.csv`:

    worker
    eve
    fay

- Anyone on the timesheet who's in neither the totals nor the list is refused, which catches a
  mistyped id. Ids are compared exactly.
- A listed id that already has totals is refused, so take a worker off after their first payday. One
  who isn't on the timesheet yet gets no slip or totals. The list may have no rows.
- In place of a list, `--new-workers` starts every unknown id at zero. You can't pass both.

The payday is refused if any file's size or time of last change moves between the command's first look
at it and when all the files have been read, as it does if the file is still being written. A pipe is
exempt, and is read to its end.

Every line of a CSV file has to end in LF or CRLF, even the last, or the file is refused as one that
may have been cut off. No id or deduction's name may start with `=`, `+`, `-` or `@`, which a
spreadsheet would take for a formula. No id may have a line break or another control character (U+0000
to U+001F and U+007F to U+009F, so a tab too), since two stray quotes can join rows into one such id.
A quoted id may have commas and quotes. If an earlier payday's totals have an id or a name that's now
refused, rename it there too. But if it holds other workers' rows, restore those instead.

So that a slip's amounts fit in 32-bit vector lanes, hours go up to 744, rates to 9,999.99,
multipliers to 5, and other amounts to 37,200,000. Ceilings and totals can have 15 digits before the
point. Hours and money have up to two decimal places, and percentages and multipliers four. In a CSV
file, hours or money with a third digit after the point are refused even if it's a zero, since `1.000`
may mean a thousand. Percentages and the rules may have extra zeros, so **in the rules, `1.000` means
one.**

## What it can't notice

Check these yourself:
- **A file that's cut exactly between rows** looks whole. The workers whose rows were lost go unpaid,
  or lose their totals. Only a worker who's on the timesheet is missed from the totals, and not under
  `--new-workers`.
- **An export that pauses** between rows, for as long as the command takes to read its files, looks
  whole too. That may be only a few milliseconds, so wait for an export to finish.
- **Stale totals** are taken for the latest, since the files have no dates.
- **A timesheet that's paid twice,** into another folder, is taken for a new payday.
- **A mistaken `--new-year`** resets the totals in the middle of a year. Right after a real one, adding
  `--drop-idle` also drops those who were paid last year but not since.
- **A mistyped id under `--new-workers`,** such as `CY` for `cy`, starts at zero. So does one that's
  copied to the list of starters, so make that list from your hiring records.
- **Most look-alike ids.** Two ids are refused if they differ only in unseen characters, in the kind of
  a space or in how an accent is joined. Others, such as `ann` with a Cyrillic `а`, aren't caught.

Stale totals, a mistaken `--new-year` and a wrong start at zero can each take a worker past a ceiling
or a before-tax limit.

## What's proved, and what's tested

The proofs are about one payday, and take its files as true. So a ceiling or a limit holds for the
year only if each payday is given the right totals (see "What it can't notice"). They start once a
file has been split into cells, and end with the text that's handed over to be saved.

**Proved of the pay** (src/clerk.stet):
- Gross pay equals take-home pay plus deductions, to the cent.
- A payday never takes a deduction past its yearly ceiling.
- All of a payday's charge is taken or postponed, apart from just what's above the ceiling. What's
  already owed counts toward the ceiling.
- A worker takes home at least the protected amount, or all of their pay if that's less.
- If a deduction that's under its ceiling is cut, the worker takes home exactly the protected amount,
  or all of their pay if that's less, and nothing was taken for any deduction of lower priority.
- The highest deduction that's cut couldn't have taken any more, even with the tax that would save.
- A before-tax deduction is untaxed until the year's total reaches its limit, and taxed from there on.
- Taxable pay is gross pay less the untaxed part of what the slip took. The withholding bands, or a
  worker's own percentage, apply to just that.
- Withholding is cut only if it wouldn't fit with nothing else taken. Taxable pay is then gross pay.
- The three files agree. The totals move by just what's on the slip, the postponed list has the same
  numbers as both, and what was owed is taken or is still owed.

**Proved of reading** the timesheet and the totals, when they're accepted:
- Each row is read once, in order, with the id and the amounts that are in its cells, under the
  columns that the header names. Taxable pay that's needed and has no column is read from `gross`.
- No cell of hours or money has more than two digits after the point.
- No id starts with `=`, `+`, `-` or `@`, or has a line break.
- A worker who's paid gets the totals that are listed under their id. Every other row of the totals is
  carried forward, unless `--drop-idle` drops it. `--new-year` first resets all but what's owed.
- No id is paid twice or carried forward twice on one payday.
- A worker who has no totals starts at zero, and only if they're a starter or `--new-workers` is
  passed. No starter has totals already.

**Proved of the results** (src/reports.stet):
- Each file's rows are exactly what a plain version (src/clerk.stet) gives, for each worker once and
  in order. That version goes one worker at a time, in unlimited whole numbers.
- `--drop-idle` leaves out exactly the idle workers who owe nothing, and counts them correctly. So
  whoever has gross pay in the totals that were read, is on the timesheet or owes anything keeps their
  row. Without the option, everyone does.
- Dropping idle workers changes nothing in slips.csv or postponed.csv, nor any row that stays.
- Each amount is written so that it reads back as the same number.
- Working out the rows never overflows, crashes or hangs, unless memory runs out.

**Only tested:**
- Reading the rules, the list of starters and the options, and passing them and each header's columns
  on. So the proofs take the protected amount, overtime, bands, charges, ceilings, priorities and
  before-tax settings as they arrive.
- Splitting a CSV file into rows and cells, and undoing quotes. A large file is read in pieces, and
  it's only tested that none of them is lost.
- That a file which stops partway through a line is refused. It's proved of each piece, but not of
  the whole file.
- That a file which changes while the files are read is refused (src/watched.stet).
- That a repeated option is refused, so that every file that's named is used.
- That a formula is refused as a deduction's name or on the list of starters.
- That other control characters in an id are refused, and line breaks on the list of starters.
- That two ids which look the same are refused (src/lookalikes.stet). To the proofs, a worker is the
  bytes of their id, so someone who's given a second id has a second set of ceilings.
- That valid files are accepted, that reading never crashes, and which mistake is reported.
- Deciding whether a payday reports taxable pay.
- That `--drop-idle` needs `--new-year`, and that it refuses the same files as a payday without it.
- Sharing the work among cores, and saving all of the rows in order, in the right file
  (src/saving.stet). That includes passing on, from the slips to postponed.csv, who owes something.
- The headers, and the summary that's printed.
- That the folder appears whole or not at all, despite a kill, a power cut or a second run. The
  compiler checks that files are written in no other way.

The tests compare with two plain versions, which take every deduction and then cut from the bottom.
src/plain_command.tests runs beside the whole command on generated files, with and without mistakes.
test/paydays.py runs beside the built program, and so beside the real vector instructions:

| Script | What it tries |
|-|-|
| test/workforce.py | 100,003 workers, with everyday and with huge totals |
| test/before_tax.py | 100,003 workers with deductions before tax, limits, totals with and without taxable pay, a new year, and every size up to 130 |
| test/spellings.py | Long and odd ids, quotes, line endings, other spellings, new workers, a new year, a pipe, one core, and every size up to 130 |
| test/starters.py | A third of the workers as starters, and all of them, and lists with one id too few or too many |
| test/idle.py | Dropping idle workers, some of whom owe, at every size up to 130, and 777,997 of them from 1,133,857 rows |
| test/refusals.py | Bad cells, formulas, control characters, stray quotes, broken or cut-off rows, and repeated, look-alike or missing workers, all over a large file |
| test/changing.py | Each file growing while the command reads, and each one through a named pipe |

They try only the widest instructions that the machine has. To try AVX2 on one with AVX-512, build
with `--no-avx512`, and run them in an empty folder with the program's path in `PROGRAM`.

[NOTES.md](NOTES.md) has the decisions that the spec left open.
