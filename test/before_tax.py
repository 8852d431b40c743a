#!/usr/bin/env python3
"""Takes deductions before tax with the built program, and checks every line that it writes."""
import random

from paydays import (
    TOTALS, WITH_TAXABLE, any_timesheet, any_totals, as_csv, check_paid, expected_results, run,
    take_before_tax,
)


def check_payday(case, workers, columns, largest_total=500_000_00, new_year=False):
    """Some of the workers are new, and some of those with totals are absent."""
    ids = [f"W{number:07}" for number in range(workers + workers // 4)]
    timesheet = any_timesheet(random.sample(ids, workers))
    totals = any_totals(ids[workers // 20 :], largest_total, columns)
    result = run(as_csv(timesheet), as_csv(totals), f"--new-workers {'--new-year' * new_year}")
    check_paid(case, result, expected_results(timesheet, totals, new_year))


check_payday("only the totals have taxable pay", 18_001, WITH_TAXABLE)

take_before_tax("court")
take_before_tax("pension", limit=600)
check_payday("the totals lack taxable pay", 100_003, TOTALS)
check_payday("huge totals", 18_001, WITH_TAXABLE, largest_total=10**16)

take_before_tax("social", limit=100)
take_before_tax("gym")
check_payday("a new year", 18_001, WITH_TAXABLE, new_year=True)

# A vector loop's last few rows go another way.
for workers in range(131):
    check_payday(f"{workers} workers", workers, random.choice([TOTALS, WITH_TAXABLE]))
