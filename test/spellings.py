#!/usr/bin/env python3
"""Pays a workforce with the built program, from files that are written in every way that's allowed."""
import random
from decimal import Decimal

from paydays import (
    any_timesheet, any_totals, as_csv, check_paid, expected_results, quoted, quoted_if_needed, run,
)

# Enough for several pieces of each file, for all cores to build the index of ids and to write, and
# for several parts of absent workers.
WORKERS, ABSENT = 18_001, 4_100


def plain_id(number):
    """From 1 to 40 bytes, so that ids are on both sides of eight, and share long prefixes."""
    return str(number).rjust(random.choice([0, 6, 7, 8, 8, 9, 10, 16, 17, 40]), "W")


def odd_id(number, oddities):
    if random.randrange(4) > 0:
        return plain_id(number)
    return f"{number}{random.choice(oddities)}{random.choice(['', 'a longer name '])}z"


def any_payday(ids):
    totals = any_totals(random.sample(ids, len(ids)), 500_000_00)
    return any_timesheet(ids[:WORKERS]), totals


def respelled(cell):
    if not isinstance(cell, Decimal):
        return quoted_if_needed(cell)
    short = str(cell).rstrip("0")
    spellings = [short, short.rstrip("."), f"0{cell}", f"{cell}e0", f"+{cell}", f"{cell * 100}e-2"]
    return random.choice([str(cell), str(cell), str(cell).removeprefix("0"), *spellings])


def with_columns_shuffled(rows):
    order = random.sample(range(len(rows[0])), len(rows[0]))
    return [[row[at] for at in order] for row in rows]


def with_rare(rows, spell=quoted_if_needed, ending="\n"):
    """Only one row in thousands is written that way, so that some pieces have none."""
    return "".join(
        as_csv([row], spell, ending) if random.randrange(3_000) == 0 else as_csv([row])
        for row in rows
    )


STYLES = {
    "plain": as_csv,
    "CRLF": lambda rows: as_csv(rows, ending="\r\n"),
    "a byte-order mark": lambda rows: "\ufeff" + as_csv(rows),
    "quotes everywhere, and CRLF": lambda rows: as_csv(rows, quoted, "\r\n"),
    "a few quotes": lambda rows: with_rare(rows, spell=quoted),
    "a few CRLFs": lambda rows: with_rare(rows, ending="\r\n"),
    "a few blank lines": lambda rows: "\n" + with_rare(rows, ending="\n\r\n\n") + "\n",
    "other spellings of amounts": lambda rows: as_csv(rows, respelled),
    "shuffled columns": lambda rows: as_csv(with_columns_shuffled(rows)),
}


def check_styles():
    timesheet, totals = any_payday([plain_id(number) for number in range(WORKERS + ABSENT)])
    expected = expected_results(timesheet, totals)
    for case, write in STYLES.items():
        check_paid(case, run(write(timesheet), write(totals)), expected)

    texts = as_csv(timesheet), as_csv(totals)
    check_paid("one core", run(*texts, cores=1), expected)
    check_paid("a pipe", run(*texts, piped=True), expected)


def check_ids(case, oddities):
    ids = [odd_id(number, oddities) for number in range(WORKERS + ABSENT)]
    ids[WORKERS // 2] = "longer than a piece " * 15_000 + "z"
    timesheet, totals = any_payday(ids)
    check_paid(case, run(as_csv(timesheet), as_csv(totals)), expected_results(timesheet, totals))


def check_new_things():
    timesheet, totals = any_payday([plain_id(number) for number in range(WORKERS + ABSENT)])
    totals = [row[:-2] for at, row in enumerate(totals) if at % 7 != 1]
    for flag in ["", "--new-year"]:
        result = run(as_csv(timesheet), as_csv(totals), f"--new-workers --new-deductions {flag}")
        expected = expected_results(timesheet, totals, new_year=bool(flag))
        check_paid(f"new workers and a new deduction {flag}", result, expected)


def check_small_paydays():
    """Every number of rows up to two tiles, since a vector loop's last few go another way."""
    for workers in range(131):
        ids = [plain_id(number) for number in range(workers + workers % 5)]
        timesheet, totals = any_timesheet(ids[:workers]), any_totals(ids[::-1], 500_000_00)
        result = run(as_csv(timesheet), as_csv(totals))
        check_paid(f"{workers} workers", result, expected_results(timesheet, totals))


check_styles()
check_ids("ids that aren't ASCII", ["é", "名前", "\ufeff", "\u00a0", " ", ".00"])
check_ids("ids that need quotes", [",", '"', '","'])
check_new_things()
check_small_paydays()
