"""What the scripts share: a firm, its generated paydays, and what the command should make of them.

The expected files come from a plain version that works in exact decimals, one worker at a time.
"""
import json
import os
import random
import shutil
import subprocess
import sys
from decimal import ROUND_HALF_UP, Decimal
from itertools import zip_longest

ZERO = Decimal("0.00")
RULES = """{
  "protected_pay": 217.50,
  "overtime": [{"after_hours": 37.5, "multiplier": 1.3333}, {"after_hours": 50, "multiplier": 2},
               {"after_hours": 100, "multiplier": 5}],
  "withholding": [{"above": 120, "percent": 10}, {"above": 345.67, "percent": 12.125},
                  {"above": 1000, "percent": 22}, {"above": 3000, "percent": 37}],
  "deductions": [
    {"name": "gym", "priority": 9, "optional": true, "amount": 12.50},
    {"name": "social", "priority": 1, "optional": false, "percent": 6.2, "yearly_ceiling": 900},
    {"name": "loan", "priority": 4, "optional": true, "amount": 40, "yearly_ceiling": 500},
    {"name": "court", "priority": 7, "optional": false, "amount": 0},
    {"name": "pension", "priority": 3, "optional": true, "percent": 4.5, "yearly_ceiling": 1200}
  ]
}"""
NAMES = ["withholding", "social", "court", "pension", "loan", "gym"]  # Highest priority first.
OWN_CHARGES = ["withholding", "court", "pension"]
TOTALS = ["gross", "take_home"] + [name + suffix for name in NAMES for suffix in ("", "_owed")]

rules = json.loads(RULES, parse_float=Decimal, parse_int=Decimal)
deductions = {deduction["name"]: deduction for deduction in rules["deductions"]}
random.seed(1)


def to_cents(amount):
    return Decimal(amount).quantize(ZERO, ROUND_HALF_UP)


def banded(amount, bands):
    total = 0
    for start, factor in reversed(bands):
        if amount > start:
            total += (amount - start) * factor
            amount = start
    return total


overtime = [(tier["after_hours"], tier["multiplier"] - 1) for tier in rules["overtime"]]
withholding = [(band["above"], band["percent"] / 100) for band in rules["withholding"]]


def charge(name, own, gross):
    if own.endswith("%"):
        return gross * Decimal(own[:-1]) / 100
    if own:
        return Decimal(own)
    if name == "withholding":
        return banded(gross, withholding)
    return deductions[name].get("amount", 0) + gross * deductions[name].get("percent", 0) / 100


def pay(worker, hours, rate, own, totals):
    """Returns the worker's slip and postponed lines, and updates their totals."""
    base_pay = to_cents(hours * rate)
    premium = to_cents(banded(hours, overtime) * rate)
    gross = base_pay + premium
    due, taken = {}, {}
    for name in NAMES:
        owed = totals[name + "_owed"]
        taken[name] = owed + to_cents(charge(name, own.get(name, ""), gross))
        ceiling = deductions.get(name, {}).get("yearly_ceiling")
        if ceiling is not None:
            taken[name] = min(taken[name], max(ceiling - totals[name], ZERO))
        due[name] = max(taken[name], owed)

    take_home = gross - sum(taken.values())
    for name in reversed(NAMES):
        cut = min(taken[name], max(rules["protected_pay"] - take_home, ZERO))
        taken[name] -= cut
        take_home += cut

    totals["gross"] += gross
    totals["take_home"] += take_home
    for name in NAMES:
        totals[name] += taken[name]
        totals[name + "_owed"] = due[name] - taken[name]

    slip = [worker, hours, rate, base_pay, premium, gross, *taken.values(), take_home]
    cuts = [[worker, n, due[n], taken[n], due[n] - taken[n]] for n in NAMES if due[n] > taken[n]]
    return slip, cuts


def any_amount(usual, most):
    """Mostly an everyday number of hundredths, and now and then an extreme."""
    luck = random.randrange(50)
    hundredths = 0 if luck == 0 else most if luck == 1 else random.randint(0, usual)
    return Decimal(random.randint(0, most) if luck == 2 else hundredths).scaleb(-2)


def any_own_charge():
    luck = random.randrange(10)
    if luck == 0:
        return f"{any_amount(150_000, 1_000_000).scaleb(-2):f}%"
    return str(any_amount(150_00, 37_200_000_00)) if luck == 1 else ""


def any_total(column, most):
    if column.endswith("_owed") and random.randrange(20) > 0:
        return ZERO
    return any_amount(1_000_00, most)


def any_timesheet(workers):
    """The header, and then a row for each worker."""
    return [["worker", "hours", "rate", *OWN_CHARGES]] + [
        [worker, any_amount(60_00, 744_00), any_amount(40_00, 9_999_99)]
        + [any_own_charge() for _ in OWN_CHARGES]
        for worker in workers
    ]


def any_totals(workers, largest):
    rows = [[worker] + [any_total(column, largest) for column in TOTALS] for worker in workers]
    return [["worker", *TOTALS]] + rows


def quoted(cell):
    return '"' + str(cell).replace('"', '""') + '"'


def quoted_if_needed(cell):
    return quoted(cell) if isinstance(cell, str) and set(cell) & set(',"\r\n') else str(cell)


def as_csv(rows, spell=quoted_if_needed, ending="\n"):
    return "".join(",".join(map(spell, row)) + ending for row in rows)


def counted(number, noun):
    return f"{number:,} {noun}{'' if number == 1 else 's'}"


def expected_results(timesheet, totals, new_year=False):
    """All that the command writes and prints. Whatever the totals lack starts at zero."""
    zeros = dict.fromkeys(TOTALS, ZERO)
    year = {worker: zeros | dict(zip(totals[0][1:], amounts)) for worker, *amounts in totals[1:]}
    if new_year:
        reset = {column: ZERO for column in TOTALS if not column.endswith("_owed")}
        year = {worker: amounts | reset for worker, amounts in year.items()}

    slips, paid, postponed, new_workers = [], {}, [], 0
    for worker, hours, rate, *own in timesheet[1:]:
        new_workers += worker not in year
        paid[worker] = year.pop(worker, None) or dict(zeros)
        slip, cuts = pay(worker, hours, rate, dict(zip(OWN_CHARGES, own)), paid[worker])
        slips.append(slip)
        postponed += cuts

    gross, take_home = (sum((slip[at] for slip in slips), ZERO) for at in (5, -1))
    summary = (
        f"Paid {counted(len(slips), 'worker')}: {gross:,} gross = {take_home:,} take-home"
        f" + {gross - take_home:,} deducted\nPostponed {counted(len(postponed), 'deduction')}\n"
    )
    if new_workers:
        summary += f"Started {counted(new_workers, 'new worker')} at zero\n"

    earnings = ["hours", "rate", "base_pay", "overtime_premium", "gross"]
    after = [[worker, *amounts.values()] for worker, amounts in (paid | year).items()]
    return {
        "slips.csv": as_csv([["worker", *earnings, *NAMES, "take_home"]] + slips),
        "totals.csv": as_csv([["worker", *TOTALS]] + after),
        "postponed.csv": as_csv([["worker", "deduction", "due", "taken", "postponed"]] + postponed),
        "the summary": summary,
    }


def run(timesheet, totals, flags="", cores=None, piped=False):
    """Runs the built program on these texts. With `piped`, the totals come through a pipe."""
    shutil.rmtree("paid", ignore_errors=True)
    for path, text in [("rules.json", RULES), ("timesheet.csv", timesheet), ("totals.csv", totals)]:
        with open(path, "wb") as file:
            file.write(text.encode(errors="surrogateescape"))

    source = "/dev/stdin" if piped else "totals.csv"
    arguments = f"--rules rules.json --timesheet timesheet.csv --totals {source} --out paid {flags}"
    return subprocess.run(
        [os.environ["PROGRAM"], *arguments.split()],
        input=totals.encode() if piped else b"",
        env=os.environ | ({"STET_CORES": str(cores)} if cores else {}),
        capture_output=True,
    )


def check_paid(case, result, expected):
    if result.returncode != 0 or result.stderr:
        sys.exit(f"{case}: exit code {result.returncode}: {result.stderr.decode()}")

    found = {"the summary": result.stdout.decode()}
    for name in os.listdir("paid"):
        with open(f"paid/{name}", "rb") as file:
            found[name] = file.read().decode()

    for name in expected | found:
        texts = [results.get(name, "").split("\n") for results in (found, expected)]
        for line, wanted in zip_longest(*texts):
            if line != wanted:
                sys.exit(f"{case}: {name} has\n{line!r}\nin place of\n{wanted!r}")
