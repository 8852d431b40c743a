#!/usr/bin/env python3
"""Puts one mistake in a large file, and expects the built program to name it and write nothing."""
import random

from paydays import any_timesheet, any_totals, as_csv, check_paid, check_refused, expected_results, run

WORKERS, ABSENT = 18_001, 2_000
HOURS, RATE, OWN_CHARGE, TOTAL = (
    "0.00 to 744.00",
    "0.00 to 9999.99",
    "0.00 to 37200000.00, 0% to 100%, or nothing",
    "0.00 to 999999999999999.99",
)
ID = "an id with no space around it"
CONTROL = "the id has a line break or another control character"
CUT_OFF = (
    "it may have been cut off, as its last line doesn't end in LF or CRLF."
    " If the file is whole, end the last line"
)

ids = [f"{'W' * (number % 12)}{number}" for number in range(WORKERS + ABSENT)]
rows = {"timesheet.csv": any_timesheet(ids[:WORKERS]), "totals.csv": any_totals(ids, 99_999_99)}
lines = {name: as_csv(listed).splitlines(keepends=True) for name, listed in rows.items()}


def run_with(name, row, line):
    edited = lines | {name: [*lines[name][:row], line, *lines[name][row + 1 :]]}
    return run(*("".join(text) for text in edited.values()))


def check_line(name, row, line, message, exit_code=1):
    check_refused(f"{line!r} on line {row + 1} of {name}", run_with(name, row, line), message, exit_code)


def some_rows(name):
    """The first, the last, and one that the sample of a file's first and last pieces misses."""
    return [1, random.randrange(WORKERS // 4, WORKERS // 3), len(rows[name]) - 1]


def line_with(name, row, column, cell):
    cells = list(rows[name][row])
    cells[rows[name][0].index(column)] = cell
    return as_csv([cells])


def check_cells(name, column, wanted, cells):
    for cell in cells:
        for row in some_rows(name):
            message = f'{name}: line {row + 1}: {column}: expected {wanted}, but found "{cell}"'
            check_line(name, row, line_with(name, row, column, cell), message)


def check_formulas(name):
    for worker in ["=1+1", "+1", "-", "@a long id", "=SUM(A1,B1)"]:
        for row in some_rows(name):
            message = f'{name}: line {row + 1}: a spreadsheet would take the id "{worker}" for a formula'
            check_line(name, row, line_with(name, row, "worker", worker), message)


def check_control_characters(name):
    for char in ["\n", "\r\n", "\r", "\n7,1.00,1.00,,,\n", "\0", "\x01", "\t", "\x1f", "\x7f", "\x80", "\x9f"]:
        for row in some_rows(name):
            worker = f"{row}{char}{random.choice(['', 'é', 'a longer name '])}z"
            check_line(name, row, line_with(name, row, "worker", worker), f"{name}: line {row + 1}: {CONTROL}")


def check_stray_quotes(name):
    # The last pair is several pieces apart.
    for first, last in [(1, 2), (WORKERS // 3, WORKERS // 3 + 2), (11, WORKERS)]:
        joined = list(lines[name])
        joined[first], joined[last] = '"' + joined[first], joined[last].replace(",", '",', 1)
        result = run(*("".join(text) for text in (lines | {name: joined}).values()), "--new-workers")
        check_refused(f"quotes in rows {first} and {last}", result, f"{name}: line {first + 1}: {CONTROL}")


def check_repeats(name):
    # Short and long ids, near and far. The totals' last rows are of absent workers.
    last = len(rows[name]) - 1
    for first, again in [(1, 2), (1, last), (11, last), (last - 12, last), (last - 18, last)]:
        worker = rows[name][first][0]
        message = f'{name}: line {again + 1}: "{worker}" is listed twice'
        check_line(name, again, line_with(name, again, "worker", worker), message)


def check_broken_rows(name):
    for row in some_rows(name):
        line, where = lines[name][row], f"on line {row + 1}"
        uneven = f"{name}: a row has a different number of cells than the header, {where}"
        short = line[: line.rindex(",")] + "\n"
        for broken in [short, "1," + line, short + "1," + line]:  # The last has the usual commas.
            check_line(name, row, broken, uneven)

        check_line(name, row, '"' + line, f"{name}: a quote isn't closed, {where}")
        advice = "(a line has to end in LF or CRLF)"
        check_line(name, row, "\r" + line, f"{name}: a CR isn't followed by an LF, {where} {advice}")
        check_line(name, row, "\udcff" + line, f"\"{name}\": it isn't UTF-8 text", exit_code=2)


def check_cut_off():
    timesheet, totals = ("".join(text) for text in lines.values())
    for end in [-1, -2, -5, -20, 300_001, 10]:
        for name, result in [
            ("timesheet.csv", run(timesheet[:end].rstrip("\n"), totals)),
            ("totals.csv", run(timesheet, totals[:end].rstrip("\n"))),
            ("/dev/stdin", run(timesheet, totals[:end].rstrip("\n"), piped=True)),
        ]:
            check_refused(f"{name} cut at {end}", result, f"{name}: {CUT_OFF}")


def check_missing_workers():
    advice = "If they're new, list them with --starters FILE, or else pass --new-workers"
    for row in [1, 11, WORKERS]:
        check_line("totals.csv", row, "", f"totals.csv: there's no row for \"{ids[row - 1]}\". {advice}")


def check_lookalikes():
    for row in [1, 11, *random.sample(range(1, WORKERS), 4), WORKERS]:
        worker = ids[row - 1]
        for unseen in ["\ufeff", "\u200b", "\ufff9", "\ufffc"]:
            at = random.randint(0, len(worker))
            disguised, shown = (worker[:at] + c + worker[at:] for c in (unseen, f"\\u{{{ord(unseen):x}}}"))
            line = lines["totals.csv"][row] + line_with("totals.csv", row, "worker", disguised)
            message = f'"{shown}" in the totals and "{worker}" in the timesheet look like the same id'
            check_line("totals.csv", row, line, message)


unedited = run_with("totals.csv", 0, lines["totals.csv"][0])
check_paid("no mistake", unedited, expected_results(*rows.values()))

# In each place, these have the bytes just outside the digits and on each side of the point.
near_misses = ["/.00", ":.00", "1-00", "1/00", "1./0", "1.0:", "1x345.67", "-1.00", "1.005", "1.000", " 1.00"]
check_cells("timesheet.csv", "hours", HOURS, ["", "744.01", *near_misses])
check_cells("timesheet.csv", "rate", RATE, ["", "10000.00", "1,00", "20.500"])
check_cells("timesheet.csv", "pension", OWN_CHARGE, ["37200000.01", "100.01%", "%", "-1.00", "1.000"])
check_cells("totals.csv", "social", TOTAL, ["", "1000000000000000.00", *near_misses])
check_cells("totals.csv", "gym_owed", TOTAL, ["", "-0.01"])
for file in rows:
    check_cells(file, "worker", ID, ["", " a", "a ", " a long id", "with a comma, ", "a\u00a0"])
    check_formulas(file)
    check_control_characters(file)
    check_stray_quotes(file)
    check_repeats(file)
    check_broken_rows(file)
check_cut_off()
check_missing_workers()
check_lookalikes()
