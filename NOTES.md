# Notes

## Open questions about the spec

None.

## Rules that must always hold

1. My gross pay is my take-home pay plus my deductions, to the cent.
2. My slip is the one that a clerk would work out by hand, one worker at a time.
3. No deduction takes me past its yearly ceiling.
4. I take home at least the protected amount, or all of my pay if I earned less. If anything is cut
   for lack of pay, I take home exactly that.
5. If my pay can't cover everything, the lowest-priority optional deduction is cut first, and
   nothing is cut by more than it has to be.
6. My yearly totals move by just what's on my slip, and what's postponed is neither forgotten nor
   taken twice.
7. A payday's slips, totals and postponed list are written together or not at all, and never over
   an earlier payday's.
8. Nobody is paid from a CSV file that stops partway through a line, or from any file that was seen
   to change while it was being read.
9. Every file that I name is used, or the payday is refused. Each line of an accepted CSV file, but
   for the header and blank lines, is one worker.
10. When I give a list of starters, nobody starts at zero unless they're on it.
11. I'm taxed on exactly my gross pay less what my slip really took before tax, even when something
    was cut. No more of a deduction goes untaxed in a year than its limit.
12. If I was paid last year, am on today's timesheet or owe anything, I keep my row in the totals, and
    I'm not counted as dropped. So `--drop-idle` never changes a slip or writes off a debt.

## Other rules

- The protected amount holds against withholding and mandatory deductions too. Once every optional
  deduction is gone, the mandatory ones are cut, and withholding last.
- What's postponed stays owed until it's taken, on the worker's next payday that has room, at its
  deduction's priority.
- What's postponed, or dropped at a ceiling, doesn't lower taxable pay. What was owed lowers it on the
  payday when it's taken, by that day's rules and within that year's limit.
- A worker's own fixed withholding, and withholding that's owed from earlier, don't depend on taxable
  pay. Both count in the summary's "Withheld".
- Being before tax gives no higher priority. In priority order, each deduction takes the most whole
  cents that still leave the protected amount, after those above it and the withholding on the taxable
  pay that then results.
- Once a deduction is cut for lack of pay, all below it get nothing, even where a cent would cost the
  worker nothing. One that's only held back by its ceiling doesn't stop them.
- If withholding doesn't fit even with nothing else taken, it's cut, and taxable pay is gross pay.
- A `before_tax_limit` counts all that the totals say was paid for the deduction, even from before it
  was marked `before_tax`. A limit of 0 leaves all of it taxed, but taxable pay is still reported.
- A fraction of a cent goes to the nearest cent, and half a cent goes up, once for each line of a slip.
- The files have no dates, so nothing ties a timesheet or totals to one payday.
- A total that grows past 15 digits is written, and refused on the next payday, even with `--new-year`.
- A deduction that doesn't fit is cut by just the shortfall, and not dropped whole.
- The part of a charge that's above the yearly ceiling is dropped, not postponed. What's owed counts
  toward the ceiling. If a lowered ceiling leaves no room for it, it stays owed and listed.
- A worker who's on the timesheet with no hours is still charged fixed amounts, which are postponed.
- A worker who isn't on the timesheet is charged nothing and gets no slip. Their totals are carried
  forward, unless `--drop-idle` drops them, and what they owe appears there but not in postponed.csv.
- Of the yearly figures, only `gross` says whether a worker was paid last year. One whose `gross` is
  zero is idle even if their take-home, taxable pay or deductions paid aren't.
- Slips follow the timesheet's order. So do the totals, with the workers who weren't paid at the end.
- A worker has one row, and so one rate, on a payday. Ids are compared exactly, so `007` isn't `7`.
  Space around an id means any of Unicode's spaces, such as a no-break one.
- U+2028 and U+2029 aren't control characters and end no line, so inside an id they count as spaces.
- Two ids, in the timesheet or the totals, are refused if they differ only in characters that can't
  be seen, in the kind of a space, or in whether an accent is joined to its letter. One such id by
  itself is fine, and so is one that's only on the list of starters, since it starts nobody.
- What can't be seen is U+FFFC, and Unicode's format (Cf) and default-ignorable characters. U+2800, the
  Braille blank, is a space when ids are compared, but isn't refused as space around an id.
- A starter who has a row in the totals is refused even if it's all zeros, and even with `--new-year`
  or on the day that `--drop-idle` would drop it.
- The command looks at all of its files before it reads any, and again when it has read them all. A file
  that appears, is removed or is replaced by another in that time has changed too. A change is reported
  in place of any mistake. A terminal is exempt, like a pipe.
- One mistake in any file refuses the whole payday. Mistakes include an unknown column or field, an id
  that's repeated or has space around it, a negative number, too many decimal places, bands that
  don't rise, two deductions in one group with the same priority, and a `before_tax_limit` on a
  deduction that isn't before tax.
- The digits after a cell's point are counted as they're written, up to any exponent. So `1.25e1` is
  12.50, but `1.250e1` is a mistake.
- Only the very first character of an id or a name makes it a formula, even if that one can't be seen.
- A deduction can't be named after another column, or end in `_owed`. That includes `taxable_pay`, even
  on a payday that doesn't report it.
- A deduction that has totals can't just leave the rules. Set its amount to 0, or remove its two
  columns from the totals as well.
- The totals that the firm supplies needn't add up, and may already be above a ceiling.
