# Notes

## Open questions about the spec

None.

## Rules that must always hold

1. My gross pay is my take-home pay plus my deductions, to the cent.
2. My slip is the one that a clerk would work out by hand, one worker at a time.
3. No deduction takes me past its yearly ceiling.
4. I take home at least the protected amount, or all of my pay if I earned less. If anything is cut
   for lack of pay, I take home exactly that.
5. If my pay can't cover everything, the lowest-priority optional deduction is cut first, and
   nothing is cut by more than it has to be.
6. My yearly totals move by just what's on my slip, and what's postponed is neither forgotten nor
   taken twice.
7. A payday's slips, totals and postponed list are written together or not at all, and never over
   an earlier payday's.
8. Nobody is paid from a CSV file that stops partway through a line, or from any file that was seen
   to change while it was being read.
9. Every file that I name is used, or the payday is refused. Each line of an accepted CSV file, but
   for the header and blank lines, is one worker.
10. When I give a list of starters, nobody starts at zero unless they're on it.
11. I'm taxed on exactly my gross pay less what my slip really took before tax, even when something
    was cut. No more of a deduction goes untaxed in a year than its limit.
12. If I was paid last year, am on today's timesheet or owe anything, I keep my row in the totals, and
    I'm not counted as dropped. So `--drop-idle` never changes a slip or writes off a debt.

## Other rules

**The pay**
- A fraction of a cent goes to the nearest cent, and half a cent goes up, once for each line of a slip.
- The protected amount holds against withholding and mandatory deductions too. Once every optional
  deduction is gone, the mandatory ones are cut, and withholding last.
- A deduction that doesn't fit is cut by just the shortfall. All below it get nothing, even where a cent
  would cost the worker nothing. One that's only held back by its ceiling doesn't stop them.
- What's postponed is taken on the worker's next payday that has room, at its deduction's priority,
  which being before tax doesn't raise. If a lowered ceiling leaves no room, it stays owed and listed.
- What was owed lowers taxable pay on the payday when it's taken, by that day's rules and within that
  year's limit.
- A worker's own percentage is of taxable pay for withholding, and of gross pay for anything else. The
  summary's "Withheld" includes their own fixed withholding, and what was owed from earlier.
- A `before_tax_limit` counts all that the totals say was paid for the deduction, even from before it
  was marked `before_tax`. A limit of 0 leaves all of it taxed, but taxable pay is still reported.
- A worker who's on the timesheet with no hours is still charged fixed amounts, which are postponed.
- A worker who's absent from the timesheet is charged nothing and gets no slip. What they owe appears in
  the totals, but not in postponed.csv.

**The totals and the results**
- Slips follow the timesheet's order. So do the totals, with the absent workers at the end.
- Taxable pay is reported, after `gross` and in the summary, when any deduction is before tax or the
  totals have its column. Without the column it starts at the yearly gross, even for an absent worker.
- The totals that the firm supplies needn't add up, and may already be above a ceiling. A worker whose
  `gross` is zero had no pay last year, whatever their other totals say.
- A total that grows past 15 digits is written, and refused on the next payday, even with `--new-year`.
- A deduction that has totals can't just leave the rules. Set its amount to 0, or remove its two
  columns from the totals as well.
- The summary counts the workers who started at zero, if any did, and with `--drop-idle` those dropped.
  It's printed last, so if that fails (101, or 141 for a closed pipe), the payday has been saved.
- A run that's killed may leave a folder `.partial-tree-of-NAME` beside its own, which the next run with
  that `--out` removes.

**Ids and starters**
- A worker has one row, and so one rate, on a payday. Ids are compared exactly, so `007` isn't `7`. A
  quoted id may have commas and quotes.
- An id can't be empty, or have any of Unicode's spaces around it. Control characters are U+0000 to
  U+001F and U+007F to U+009F.
- Only the very first character of an id or a name makes it a formula, even if that one can't be seen.
- Look-alikes are sought in the timesheet and the totals, but not on the list of starters. What can't be
  seen is U+FFFC, and Unicode's format (Cf) and default-ignorable characters. U+2028, U+2029 and the
  Braille blank, U+2800, count as spaces there, but the last isn't refused as space around an id.
- A starter who has a row in the totals is refused even if it's all zeros, and even with `--new-year`
  or on the day that `--drop-idle` would drop it.
- A starter who isn't on the timesheet gets no slip or totals. The list may have no rows, and can't be
  given along with `--new-workers`.

**Refusals**
- Mistakes include an unknown column or field, a repeated id, a negative number, bands that don't rise,
  two deductions in one group with the same priority, and a `before_tax_limit` on a deduction that isn't
  before tax. They count even in a row that would be dropped.
- The digits after a cell's point are counted as they're written, up to any exponent. So `1.25e1` is
  12.50, but `1.250e1` is a mistake. Percentages and the rules may have extra zeros.
- A deduction can't be named after another column, or end in `_owed`. That includes `taxable_pay`, even
  on a payday that doesn't report it.
- The command looks at all of its files before it reads any, and again when it has read them all. A file
  has changed if its size or time has moved, or it has appeared, been removed or been replaced. A change
  is reported in place of any mistake. A terminal is exempt, like a pipe.
