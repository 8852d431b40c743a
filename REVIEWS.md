# Reviews

## 2027-01-07, at d983342

**No bug was found.**

### What was tried, all on the built program

- About 1,900 generated firms, for two paydays each, against a plain version written for this review.
  They had up to 25,000 workers and 12 deductions, amounts from a cent to the limits, ceilings,
  before-tax limits, debts, starters, a new year and `--drop-idle`. Columns were shuffled, and ids had
  quotes and line breaks. About 350 ran on AVX2, and the rest on AVX-512. All three files matched.
- 11,683 damaged CSV files, with the large ones damaged where they're split between cores, and also
  read through a pipe. None crashed it, and none that was accepted lost or gained a row.
- By hand: odd numbers, ids, names, rules and line endings, the files swapped or joined, its own
  results as input, and an `--out` that's a link, an empty folder or inside an earlier payday.
- With 1,000,000 workers: a kill at 14 moments, three runs racing for one folder, a write that fails
  partway, and totals replaced or rewritten during the run, also through a link. Each gave a whole
  folder from one version of the totals, or none.
- 1,000,000 awkward ids, a 50 MB id and 3,000 deductions. The slowest took 2 s.

### For the owner to decide

Each of these was seen, exits with 0 and gives no warning. None breaks the spec's rules for the files
that were read, but each could hurt a user. The examples protect 200.00, withhold 10%, and charge
10.00 for `gym`, up to 100.00 a year.

**Not in README.md's "What it can't notice" or NOTES.md:**

1. **A repeated option keeps only its last value.** With `--timesheet south.csv --timesheet north.csv`,
   the south's workers go unpaid. With two `--totals` and `--new-workers`, the first file's rows and
   debts are lost, and its workers start at zero. Should a repeat be refused?
2. **`--new-deductions` restarts any deduction whose two columns were lost,** even withholding, and the
   summary doesn't say so, as it does for new workers. A worker who had paid 100.00 for `gym` was
   charged 10.00 more. Should the summary name what it started?
3. **A percentage without its sign is an amount.** A spreadsheet's `0.08` for 8% takes 8 cents from
   800.00, and not 64.00. Should percentages have columns of their own?
4. **A forgotten `--new-year`** leaves last year's ceilings shut, so those charges are dropped for good.

**Named in README.md or NOTES.md already:**

5. **A file that's cut between rows** is accepted. A worker lost from the timesheet went unpaid, and an
   absent one lost from the totals lost their year and a debt of 30.00. Should the user be able to give
   the expected number of rows?
6. **The files have no dates.** Stale totals and a timesheet that's paid twice are accepted. A second
   `--new-year --drop-idle` wiped the first payday's totals, and dropped a worker who had earned 500.00
   the year before. Should the totals record their payday? That would catch 4 too.
7. **A mistyped id starts at zero** under `--new-workers`, or if it's on the list of starters. `ANN` was
   charged for `gym` though `ann` was at the ceiling. Under `--new-workers`, an id also starts at zero
   if it differs by a doubled space, a Cyrillic `а` or a non-breaking hyphen.
8. **Removing the `taxable_pay` column** restarts it from gross pay: a year's 1,580.00 became 1,590.00.
9. **Postponed withholding builds up without limit.** After 52 paydays of 200.00, a worker owed 1,040.00.
   Their first 800.00 in the new year left them 200.00. Should a payday collect only so much of a debt?
10. **Last year's debt uses up this year's ceiling.** A worker who carries 100.00 of `gym` into the new
    year pays that, and all of the new year's own charges are dropped.
11. **A debt outlasts its reason.** A payday with no hours adds 10.00 to it, a worker whose own charge is
    now `0` still pays it, and one cent of it keeps an idle worker's row (NOTES.md's open question).

## 2027-01-07, a second look, at adc35d0

**Two bugs were found,** both in what's accepted as input. No slip was wrong for the rows that were read.
The small examples use the same rules as above.

### Bugs, worst first

**A. A file that's still being written is paid from, as far as it has got.**

- *Input:* after `python3 bench/load.py w 100000`, export the timesheet, and run the payday meanwhile:

      python3 -c 'import csv; csv.writer(open("live.csv", "w")).writerows(csv.reader(open("w/timesheet.csv")))' &
      until [ "$(stat -c %s live.csv 2>/dev/null || echo 0)" -gt 500000 ]; do :; done
      tmp/payroll --rules w/rules.json --timesheet live.csv --totals w/totals.csv --out paid

- *The right answer:* a refusal, or all 100,000 slips. README.md excuses a file that's cut between rows
  because it "looks whole", but this one keeps growing while it's read. In traced runs, the program was
  given at least four sizes for it. A file that's being overwritten is refused, with "it has changed
  since it was read".
- *What it did:* in 10 runs of 10, it paid 22,062 to 25,637 workers, and exited with 0 and no warning.
  This exporter writes whole rows, so the check for a cut-off line doesn't help. With growing totals
  and `--new-workers`, it started about 77,000 known workers at zero, and left out over 7,600 absent ones.

**B. A few characters that can't be seen still make one worker into two.** This is minor, as they're rare.

- *Input:* the totals have `ann,800,710,80,0,100,0`, so she's at the ceiling for `gym`. The timesheet has
  40 hours at 20.00 for `ann` followed by U+2800, the Braille blank. Pass `--new-workers`, or list that
  id as a starter.
- *The right answer:* a refusal, as there is with U+200B. NOTES.md refuses two ids that "differ only in
  characters that can't be seen".
- *What it did:* exited with 0, started her at zero, and took 10.00 more for `gym`, making 110.00. It did
  the same with U+FFF9, with U+FFFC, and with a quoted id whose line break is CRLF in one file and LF in
  the other.

### What else was tried, all on the built program

- 40 firms for three years each, with every payday reading the last one's totals, against a plain version
  written for this review. Deductions were added, reordered and moved before tax, ceilings changed in
  mid-year, and workers left and came back. All 165,337 slips, the totals and the postponed lists matched.
- 36,000,000 workers, with 5.5 GB of totals, from a file (16 s) and a pipe (24 s). Every byte was right.
- 457 runs with an error injected into a system call, 300 with a signal, 1 to 256 cores, tight limits on
  memory and open files, and closed standard streams. Each gave the right folder or none. If the very
  last sync fails, the exit code is 3 though the folder is there, and the message says that it may be.
- By hand: odd JSON, encodings, spellings of options and names for `--out`.
- 1,000,000 rows in awkward shapes, such as a stray quote, no line breaks or a mistake on the last line.
  The slowest took 1.3 s.

### More for the owner to decide

Each of these was seen, exits with 0 and gives no warning.

12. **`--drop-idle` may keep many idle rows,** which bears on NOTES.md's open question. With the rules from
    bench/load.py, 10,000 workers on 4 to 70 hours and one in twenty replaced each week, it kept 4,201
    idle workers who owed at the third year's start, 8,528 at the fourth's and 12,705 at the fifth's. So
    the totals still grow without end. Should the summary count those that it kept?
13. **A point between thousands is a decimal point.** `1.000` paid for `gym` is read as 1.00, so a ceiling
    of 1,000.00 reopens. README.md allows two decimal places, but zeros after those are accepted. Should
    they be refused?
14. **A worker's own charge lasts for one payday.** If the timesheet loses its `gym` column, someone who
    had opted out with `0` is charged 10.00. Should the rules be able to require a column?
15. **A slip in an own charge becomes a debt.** With no ceiling, `2500` for `25.00` took 520.00 of 800.00,
    and left 1,980.00 owed. Should a deduction have a limit for each payday?
16. **Two stray quotes join rows into one id.** With `"bo` and, two rows later, `di"` in the totals, three
    absent workers became one, and their debts of 30.00 and 20.00 became part of its id. Should an id
    with a line break or a control character be refused?
