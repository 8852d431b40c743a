#!/usr/bin/env python3
"""Drops idle workers with the built program, and checks every line that it writes."""
import random

from paydays import (
    TOTALS, WITH_TAXABLE, ZERO, any_timesheet, any_totals, as_csv, check_paid, expected_results, run,
)

FLAGS = "--new-year --drop-idle"


def check_payday(case, paid, absent, columns=TOTALS, largest_total=500_000_00):
    """Two in three earned nothing last year. Some of those are paid today, and some owe."""
    ids = [f"{'W' * (number % 12)}{number}" for number in range(paid + absent)]
    timesheet = any_timesheet(random.sample(ids, paid))
    totals = any_totals(ids, largest_total, columns)
    for row in random.sample(totals[1:], len(ids) * 2 // 3):
        row[1] = ZERO

    expected = expected_results(timesheet, totals, new_year=True, drop_idle=True)
    check_paid(case, run(as_csv(timesheet), as_csv(totals), FLAGS), expected)


def check_four_years():
    """The firm's own trial. The idle come in one run, so whole parts of the totals are left empty."""
    ids = [f"W{number:07}" for number in range(1_133_857)]
    before, idle, after = ids[:200_000], ids[200_000:977_997], ids[977_997:]
    timesheet = as_csv(any_timesheet(after[-100_000:]))

    def rows(workers, gross):
        return "".join(f"{worker},{gross}{',0.00' * (len(TOTALS) - 1)}\n" for worker in workers)

    # It's as if their rows had been taken out by hand.
    header = as_csv([["worker", *TOTALS]])
    first, last = header + rows(before, "0.01"), rows(after, "9.00")
    summary = run(timesheet, first + last, "--new-year").stdout.decode()
    expected = {"the summary": summary + "Dropped 777,997 idle workers\n"}
    for name in ["slips.csv", "totals.csv", "postponed.csv"]:
        with open(f"paid/{name}") as file:
            expected[name] = file.read()

    check_paid("four years", run(timesheet, first + rows(idle, "0.00") + last, FLAGS), expected)


check_payday("everyday totals", 5_001, 18_001)
check_payday("huge totals with taxable pay", 5_001, 18_001, WITH_TAXABLE, largest_total=10**16)
check_four_years()

# A vector loop's last few rows go another way.
for absent in range(131):
    check_payday(f"{absent} absent", 3, absent)
