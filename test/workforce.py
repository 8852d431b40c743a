#!/usr/bin/env python3
"""Pays a large workforce with the built program, and checks every line that it writes.

Stet's own tests run vector code a lane at a time, so the scripts are what try the real instructions.
"""
import random
import sys

from paydays import any_timesheet, any_totals, as_csv, check_paid, expected_results, run

# Not a multiple of any vector's width, so that the last few workers are tried too.
WORKERS = int(sys.argv[1]) if len(sys.argv) > 1 else 100_003


def check_payday(case, largest_total):
    ids = [f"W{number:07}" for number in range(WORKERS + 100)]
    totals = any_totals(ids, largest_total)
    timesheet = any_timesheet(random.sample(ids, WORKERS))
    check_paid(case, run(as_csv(timesheet), as_csv(totals)), expected_results(timesheet, totals))


check_payday("huge totals", 10**16)
check_payday("everyday totals", 500_000_00)  # Vector code writes only totals that fit in 32 bits.
