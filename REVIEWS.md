# Reviews

## 2027-01-07, at d983342

**No bug was found.**

### What was tried, all on the built program

- About 1,900 generated firms, for two paydays each, against a plain version written for this review.
  They had up to 25,000 workers and 12 deductions, amounts from a cent to the limits, ceilings,
  before-tax limits, debts, starters, a new year and `--drop-idle`. Columns were shuffled, and ids had
  quotes and line breaks. About 350 ran on AVX2, and the rest on AVX-512. All three files matched.
- 11,683 damaged CSV files, with the large ones damaged where they're split between cores, and also
  read through a pipe. None crashed it, and none that was accepted lost or gained a row.
- By hand: odd numbers, ids, names, rules and line endings, the files swapped or joined, its own
  results as input, and an `--out` that's a link, an empty folder or inside an earlier payday.
- With 1,000,000 workers: a kill at 14 moments, three runs racing for one folder, a write that fails
  partway, and totals replaced or rewritten during the run, also through a link. Each gave a whole
  folder from one version of the totals, or none.
- 1,000,000 awkward ids, a 50 MB id and 3,000 deductions. The slowest took 2 s.

### For the owner to decide

Each of these was seen, exits with 0 and gives no warning. None breaks the spec's rules for the files
that were read, but each could hurt a user. The examples protect 200.00, withhold 10%, and charge
10.00 for `gym`, up to 100.00 a year.

**Not in README.md's "What it can't notice" or NOTES.md:**

1. **A repeated option keeps only its last value.** With `--timesheet south.csv --timesheet north.csv`,
   the south's workers go unpaid. With two `--totals` and `--new-workers`, the first file's rows and
   debts are lost, and its workers start at zero. Should a repeat be refused?
2. **`--new-deductions` restarts any deduction whose two columns were lost,** even withholding, and the
   summary doesn't say so, as it does for new workers. A worker who had paid 100.00 for `gym` was
   charged 10.00 more. Should the summary name what it started?
3. **A percentage without its sign is an amount.** A spreadsheet's `0.08` for 8% takes 8 cents from
   800.00, and not 64.00. Should percentages have columns of their own?
4. **A forgotten `--new-year`** leaves last year's ceilings shut, so those charges are dropped for good.

**Named in README.md or NOTES.md already:**

5. **A file that's cut between rows** is accepted. A worker lost from the timesheet went unpaid, and an
   absent one lost from the totals lost their year and a debt of 30.00. Should the user be able to give
   the expected number of rows?
6. **The files have no dates.** Stale totals and a timesheet that's paid twice are accepted. A second
   `--new-year --drop-idle` wiped the first payday's totals, and dropped a worker who had earned 500.00
   the year before. Should the totals record their payday? That would catch 4 too.
7. **A mistyped id starts at zero** under `--new-workers`, or if it's on the list of starters. `ANN` was
   charged for `gym` though `ann` was at the ceiling. Under `--new-workers`, an id also starts at zero
   if it differs by a doubled space, a Cyrillic `а` or a non-breaking hyphen.
8. **Removing the `taxable_pay` column** restarts it from gross pay: a year's 1,580.00 became 1,590.00.
9. **Postponed withholding builds up without limit.** After 52 paydays of 200.00, a worker owed 1,040.00.
   Their first 800.00 in the new year left them 200.00. Should a payday collect only so much of a debt?
10. **Last year's debt uses up this year's ceiling.** A worker who carries 100.00 of `gym` into the new
    year pays that, and all of the new year's own charges are dropped.
11. **A debt outlasts its reason.** A payday with no hours adds 10.00 to it, a worker whose own charge is
    now `0` still pays it, and one cent of it keeps an idle worker's row (NOTES.md's open question).
