# Notes

## Open questions about the spec

1. **May withholding or a mandatory deduction go below the protected amount?** The spec only says
   what's cut first. Here nothing may: once every optional deduction is gone, the mandatory ones are
   cut, and withholding last. Where the law puts tax ahead of the protected amount, this is wrong.
2. **What becomes of a postponed amount?** Here it's kept in the totals as owed, and taken on the
   worker's next payday that has room, at its deduction's priority. It never lapses.
3. **Do any deductions come out before tax?** Here none does. Withholding and every percentage are
   worked out on gross pay.
4. **How is a fraction of a cent rounded?** Here it goes to the nearest cent, and half a cent goes
   up, once for each line of a slip.

## Rules that must always hold

1. My gross pay is my take-home pay plus my deductions, to the cent.
2. My slip is the one that a clerk would work out by hand, one worker at a time.
3. No deduction takes me past its yearly ceiling.
4. I take home at least the protected amount, or all of my pay if I earned less.
5. If my pay can't cover everything, the lowest-priority optional deduction is cut first, and
   nothing is cut by more than it has to be.
6. My yearly totals move by just what's on my slip, and what's postponed is neither forgotten nor
   taken twice.
7. A payday's slips, totals and postponed list are written together or not at all, and never over
   an earlier payday's.
