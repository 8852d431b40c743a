#!/usr/bin/env python3
"""Takes on many starters with the built program, and then gets one id wrong, all over the files."""
import random

from paydays import (
    INPUTS, any_timesheet, any_totals, as_csv, check_paid, check_refused, expected_results, quoted, run,
)

WORKERS, ABSENT = 18_001, 4_100
THE_LIST = "the list of starters in starters.csv"

ids = [f"{'W' * (number % 12)}{number}" for number in range(WORKERS + ABSENT)]
timesheet = any_timesheet(ids[:WORKERS])
timesheet_text = as_csv(timesheet)


def run_with(starters, totals_text, **style):
    with open("starters.csv", "w", newline="") as file:
        file.write(as_csv([["worker"]] + [[id] for id in random.sample(starters, len(starters))], **style))
    return run(timesheet_text, totals_text, "--starters starters.csv")


def check_wrong_list(starters, totals_text, message):
    result = run_with(starters, totals_text)
    check_refused("a wrong list", result, f"totals.csv: {message}", inputs=[*INPUTS, "starters.csv"])


def some_of(listed):
    return [listed[0], *random.sample(listed, 4), listed[-1]]


def check_first_payday():
    totals = any_totals([], 0)
    result = run_with(ids, as_csv(totals), spell=quoted, ending="\r\n")
    check_paid("everyone is new", result, expected_results(timesheet, totals))


def check_some_starters():
    starters, known = ids[::3], [id for at, id in enumerate(ids) if at % 3 > 0]
    totals = any_totals(known, 99_999_99)
    text = as_csv(totals)
    check_paid("a third are new", run_with(starters, text), expected_results(timesheet, totals))
    for worker in some_of(ids[:WORKERS:3]):
        message = f"there's no row for \"{worker}\". If they're new, add them to {THE_LIST}"
        check_wrong_list([id for id in starters if id != worker], text, message)

    # The last of these aren't on the timesheet.
    for worker in some_of(known):
        message = f'"{worker}" already has totals, so take them off {THE_LIST}'
        check_wrong_list([*starters, worker], text, message)


check_first_payday()
check_some_starters()
