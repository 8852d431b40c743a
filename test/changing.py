#!/usr/bin/env python3
"""Changes a file while the built program is reading, which only a pipe may do."""
import os
import shutil
import subprocess

from paydays import RULES, any_timesheet, any_totals, as_csv, check_paid, check_refused, expected_results

ids = [f"W{number}" for number in range(18_001)]
timesheet, totals = any_timesheet(ids), any_totals(ids, 99_999_99)
texts = {
    "rules": RULES,
    "timesheet": as_csv(timesheet),
    "totals": as_csv(totals),
    "starters": "worker\neve\n",
}


def save(name, text, mode="w"):
    with open(name, mode) as file:
        file.write(text)


def run_held_up(piped, meanwhile):
    """One file comes through a named pipe, so the program waits for it while `meanwhile` runs."""
    shutil.rmtree("paid", ignore_errors=True)
    for name, text in texts.items():
        if os.path.exists(name):
            os.remove(name)
        os.mkfifo(name) if name == piped else save(name, text)

    line = [os.environ["PROGRAM"], "--out=paid", *(f"--{name}={name}" for name in texts)]
    with subprocess.Popen(line, stdout=subprocess.PIPE, stderr=subprocess.PIPE) as program:
        with open(piped, "w") as pipe:
            meanwhile()
            pipe.write(texts[piped])
        stdout, stderr = program.communicate()
    return subprocess.CompletedProcess(line, program.returncode, stdout, stderr)


def check_growing(name, piped, more):
    result = run_held_up(piped, lambda: save(name, more, "a"))
    message = f'"{name}": it has changed since it was read'
    check_refused(f"adding {more!r} to the {name}", result, message, exit_code=2, inputs=texts)


check_growing("timesheet", "totals", "eve,40,20.00,,,\n")
expected = expected_results(timesheet, totals)
for piped in texts:
    for name in texts.keys() - {piped}:
        check_growing(name, piped, "\n")

    check_paid(f"the {piped} in a pipe", run_held_up(piped, lambda: os.utime(piped, (0, 0))), expected)
    check_paid(f"the {piped} in a pipe that's removed", run_held_up(piped, lambda: os.remove(piped)), expected)
