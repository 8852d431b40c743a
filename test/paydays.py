"""What the scripts share: a firm, its generated paydays, and what the command should make of them.

The expected files come from a plain version that works in exact decimals, one worker at a time.
"""
import json
import os
import random
import shutil
import subprocess
import sys
from decimal import ROUND_HALF_UP, Decimal
from itertools import zip_longest

ZERO = Decimal("0.00")
RULES = """{
  "protected_pay": 217.50,
  "overtime": [{"after_hours": 37.5, "multiplier": 1.3333}, {"after_hours": 50, "multiplier": 2},
               {"after_hours": 100, "multiplier": 5}],
  "withholding": [{"above": 120, "percent": 10}, {"above": 345.67, "percent": 12.125},
                  {"above": 1000, "percent": 22}, {"above": 3000, "percent": 37}],
  "deductions": [
    {"name": "gym", "priority": 9, "optional": true, "amount": 12.50},
    {"name": "social", "priority": 1, "optional": false, "percent": 6.2, "yearly_ceiling": 900},
    {"name": "loan", "priority": 4, "optional": true, "amount": 40, "yearly_ceiling": 500},
    {"name": "court", "priority": 7, "optional": false, "amount": 0},
    {"name": "pension", "priority": 3, "optional": true, "percent": 4.5, "yearly_ceiling": 1200}
  ]
}"""
NAMES = ["withholding", "social", "court", "pension", "loan", "gym"]  # Highest priority first.
INPUTS = ["rules.json", "timesheet.csv", "totals.csv"]
OWN_CHARGES = ["withholding", "court", "pension"]
TOTALS = ["gross", "take_home"] + [name + suffix for name in NAMES for suffix in ("", "_owed")]
WITH_TAXABLE = ["gross", "taxable_pay", *TOTALS[1:]]

rules = json.loads(RULES, parse_float=Decimal, parse_int=Decimal)
deductions = {deduction["name"]: deduction for deduction in rules["deductions"]}
random.seed(1)


def take_before_tax(name, limit=None):
    """Changes the firm's rules for all later paydays."""
    global RULES
    fields = {"before_tax": True} | ({} if limit is None else {"before_tax_limit": limit})
    deductions[name] |= fields
    RULES = RULES.replace(f'"{name}"', f'"{name}", {json.dumps(fields)[1:-1]}')


def to_cents(amount):
    return Decimal(amount).quantize(ZERO, ROUND_HALF_UP)


def banded(amount, bands):
    total = 0
    for start, factor in reversed(bands):
        if amount > start:
            total += (amount - start) * factor
            amount = start
    return total


overtime = [(tier["after_hours"], tier["multiplier"] - 1) for tier in rules["overtime"]]
withholding = [(band["above"], band["percent"] / 100) for band in rules["withholding"]]


def charge(name, own, pay):
    if own.endswith("%"):
        return pay * Decimal(own[:-1]) / 100
    if own:
        return Decimal(own)
    if name == "withholding":
        return banded(pay, withholding)
    return deductions[name].get("amount", 0) + pay * deductions[name].get("percent", 0) / 100


def before_tax():
    return [deduction for deduction in deductions.values() if deduction.get("before_tax")]


def untaxed(deduction, taken, totals):
    name, limit = deduction["name"], deduction.get("before_tax_limit")
    return taken[name] if limit is None else min(taken[name], max(limit - totals[name], ZERO))


def pay(worker, hours, rate, own, totals):
    """Returns the worker's slip and postponed lines, and updates their totals."""
    base_pay = to_cents(hours * rate)
    premium = to_cents(banded(hours, overtime) * rate)
    gross = base_pay + premium
    due, taken = {}, {}
    for name in NAMES:
        owed = totals[name + "_owed"]
        taken[name] = owed + to_cents(charge(name, own.get(name, ""), gross))
        ceiling = deductions.get(name, {}).get("yearly_ceiling")
        if ceiling is not None:
            taken[name] = min(taken[name], max(ceiling - totals[name], ZERO))
        due[name] = max(taken[name], owed)

    # Each cut may raise the withholding, and so call for another.
    while True:
        taxable = max(gross - sum(untaxed(each, taken, totals) for each in before_tax()), ZERO)
        today = to_cents(charge("withholding", own.get("withholding", ""), taxable))
        due["withholding"] = taken["withholding"] = totals["withholding_owed"] + today
        shortfall = rules["protected_pay"] - (gross - sum(taken.values()))
        lowest = next((name for name in reversed(NAMES) if taken[name] > 0), "withholding")
        taken[lowest] -= min(taken[lowest], max(shortfall, ZERO))
        if shortfall <= 0 or lowest == "withholding":
            break

    take_home = gross - sum(taken.values())
    totals["gross"] += gross
    totals["taxable_pay"] += taxable
    totals["take_home"] += take_home
    for name in NAMES:
        totals[name] += taken[name]
        totals[name + "_owed"] = due[name] - taken[name]

    slip = [worker, hours, rate, base_pay, premium, gross, taxable, *taken.values(), take_home]
    cuts = [[worker, n, due[n], taken[n], due[n] - taken[n]] for n in NAMES if due[n] > taken[n]]
    return slip, cuts


def any_amount(usual, most):
    """Mostly an everyday number of hundredths, and now and then an extreme."""
    luck = random.randrange(50)
    hundredths = 0 if luck == 0 else most if luck == 1 else random.randint(0, usual)
    return Decimal(random.randint(0, most) if luck == 2 else hundredths).scaleb(-2)


def any_own_charge():
    luck = random.randrange(10)
    if luck == 0:
        return f"{any_amount(150_000, 1_000_000).scaleb(-2):f}%"
    return str(any_amount(150_00, 37_200_000_00)) if luck == 1 else ""


def any_total(column, most):
    if column.endswith("_owed") and random.randrange(20) > 0:
        return ZERO
    return any_amount(1_000_00, most)


def any_timesheet(workers):
    """The header, and then a row for each worker."""
    return [["worker", "hours", "rate", *OWN_CHARGES]] + [
        [worker, any_amount(60_00, 744_00), any_amount(40_00, 9_999_99)]
        + [any_own_charge() for _ in OWN_CHARGES]
        for worker in workers
    ]


def any_totals(workers, largest, columns=TOTALS):
    rows = [[worker] + [any_total(column, largest) for column in columns] for worker in workers]
    return [["worker", *columns]] + rows


def quoted(cell):
    return '"' + str(cell).replace('"', '""') + '"'


def quoted_if_needed(cell):
    return quoted(cell) if isinstance(cell, str) and set(cell) & set(',"\r\n') else str(cell)


def as_csv(rows, spell=quoted_if_needed, ending="\n"):
    return "".join(",".join(map(spell, row)) + ending for row in rows)


def counted(number, noun):
    return f"{number:,} {noun}{'' if number == 1 else 's'}"


def expected_results(timesheet, totals, new_year=False, drop_idle=False):
    """All that the command writes and prints. A missing worker or deduction starts at zero."""
    zeros = dict.fromkeys(WITH_TAXABLE, ZERO)
    year = {worker: zeros | dict(zip(totals[0][1:], amounts)) for worker, *amounts in totals[1:]}
    has_column = "taxable_pay" in totals[0]
    shows_taxable = has_column or bool(before_tax())
    if not has_column:
        year = {worker: amounts | {"taxable_pay": amounts["gross"]} for worker, amounts in year.items()}
    dropped = []
    if drop_idle:
        on_timesheet = {row[0] for row in timesheet[1:]}
        idle = [worker for worker in year if year[worker]["gross"] == 0 and worker not in on_timesheet]
        dropped = [worker for worker in idle if all(year[worker][n + "_owed"] == 0 for n in NAMES)]
    for worker in dropped:
        del year[worker]
    if new_year:
        reset = {column: ZERO for column in WITH_TAXABLE if not column.endswith("_owed")}
        year = {worker: amounts | reset for worker, amounts in year.items()}

    slips, paid, postponed, new_workers = [], {}, [], 0
    for worker, hours, rate, *own in timesheet[1:]:
        new_workers += worker not in year
        paid[worker] = year.pop(worker, None) or dict(zeros)
        slip, cuts = pay(worker, hours, rate, dict(zip(OWN_CHARGES, own)), paid[worker])
        slips.append(slip)
        postponed += cuts

    gross, taxable, withheld, take_home = (sum((slip[at] for slip in slips), ZERO) for at in (5, 6, 7, -1))
    summary = (
        f"Paid {counted(len(slips), 'worker')}: {gross:,} gross = {take_home:,} take-home"
        f" + {gross - take_home:,} deducted\n"
    )
    if shows_taxable:
        summary += f"Withheld {withheld:,} on {taxable:,} taxable pay\n"
    summary += f"Postponed {counted(len(postponed), 'deduction')}\n"
    if new_workers:
        summary += f"Started {counted(new_workers, 'new worker')} at zero\n"
    if drop_idle:
        summary += f"Dropped {counted(len(dropped), 'idle worker')}\n"

    def as_shown(rows):
        at = rows[0].index("taxable_pay")
        return as_csv(rows if shows_taxable else [row[:at] + row[at + 1 :] for row in rows])

    earnings = ["hours", "rate", "base_pay", "overtime_premium", "gross", "taxable_pay"]
    after = [[worker, *amounts.values()] for worker, amounts in (paid | year).items()]
    return {
        "slips.csv": as_shown([["worker", *earnings, *NAMES, "take_home"]] + slips),
        "totals.csv": as_shown([["worker", *WITH_TAXABLE]] + after),
        "postponed.csv": as_csv([["worker", "deduction", "due", "taken", "postponed"]] + postponed),
        "the summary": summary,
    }


def run(timesheet, totals, flags="", cores=None, piped=False):
    """Runs the built program on these texts. With `piped`, the totals come through a pipe."""
    shutil.rmtree("paid", ignore_errors=True)
    for path, text in [("rules.json", RULES), ("timesheet.csv", timesheet), ("totals.csv", totals)]:
        with open(path, "wb") as file:
            file.write(text.encode(errors="surrogateescape"))

    source = "/dev/stdin" if piped else "totals.csv"
    arguments = f"--rules rules.json --timesheet timesheet.csv --totals {source} --out paid {flags}"
    return subprocess.run(
        [os.environ["PROGRAM"], *arguments.split()],
        input=totals.encode() if piped else b"",
        env=os.environ | ({"STET_CORES": str(cores)} if cores else {}),
        capture_output=True,
    )


def check_paid(case, result, expected):
    if result.returncode != 0 or result.stderr:
        sys.exit(f"{case}: exit code {result.returncode}: {result.stderr.decode()}")

    found = {"the summary": result.stdout.decode()}
    for name in os.listdir("paid"):
        with open(f"paid/{name}", "rb") as file:
            found[name] = file.read().decode()

    for name in expected | found:
        texts = [results.get(name, "").split("\n") for results in (found, expected)]
        for line, wanted in zip_longest(*texts):
            if line != wanted:
                sys.exit(f"{case}: {name} has\n{line!r}\nin place of\n{wanted!r}")


def check_refused(case, result, message, exit_code=1, inputs=INPUTS):
    """Expects only this message, and nothing in the folder but the inputs."""
    found = (result.returncode, result.stdout.decode(), result.stderr.decode(), sorted(os.listdir()))
    wanted = (exit_code, "", f"payroll: {message}\n", sorted(inputs))
    if found != wanted:
        sys.exit(f"{case} gave\n{found}\nin place of\n{wanted}")
