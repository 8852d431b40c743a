#!/usr/bin/env python3
"""Pays a large workforce with the built program, and checks every line that it writes.

Stet's own tests run vector code a lane at a time, so this is what tries the real instructions. The
expected files come from a plain version that works in exact decimals, one worker at a time.
"""
import json
import os
import random
import subprocess
import sys
from decimal import ROUND_HALF_UP, Decimal

# Not a multiple of any vector's width, so that the last few workers are tried too.
WORKERS = int(sys.argv[1]) if len(sys.argv) > 1 else 100_003
ZERO = Decimal("0.00")
RULES = """{
  "protected_pay": 217.50,
  "overtime": [{"after_hours": 37.5, "multiplier": 1.3333}, {"after_hours": 50, "multiplier": 2},
               {"after_hours": 100, "multiplier": 5}],
  "withholding": [{"above": 120, "percent": 10}, {"above": 345.67, "percent": 12.125},
                  {"above": 1000, "percent": 22}, {"above": 3000, "percent": 37}],
  "deductions": [
    {"name": "gym", "priority": 9, "optional": true, "amount": 12.50},
    {"name": "social", "priority": 1, "optional": false, "percent": 6.2, "yearly_ceiling": 900},
    {"name": "loan", "priority": 4, "optional": true, "amount": 40, "yearly_ceiling": 500},
    {"name": "court", "priority": 7, "optional": false, "amount": 0},
    {"name": "pension", "priority": 3, "optional": true, "percent": 4.5, "yearly_ceiling": 1200}
  ]
}"""
NAMES = ["withholding", "social", "court", "pension", "loan", "gym"]  # Highest priority first.
OWN_CHARGES = ["withholding", "court", "pension"]
TOTALS = ["gross", "take_home"] + [name + suffix for name in NAMES for suffix in ("", "_owed")]

rules = json.loads(RULES, parse_float=Decimal, parse_int=Decimal)
deductions = {deduction["name"]: deduction for deduction in rules["deductions"]}
random.seed(1)


def to_cents(amount):
    return Decimal(amount).quantize(ZERO, ROUND_HALF_UP)


def banded(amount, bands):
    total = 0
    for start, factor in reversed(bands):
        if amount > start:
            total += (amount - start) * factor
            amount = start
    return total


overtime = [(tier["after_hours"], tier["multiplier"] - 1) for tier in rules["overtime"]]
withholding = [(band["above"], band["percent"] / 100) for band in rules["withholding"]]


def charge(name, own, gross):
    if own.endswith("%"):
        return gross * Decimal(own[:-1]) / 100
    if own:
        return Decimal(own)
    if name == "withholding":
        return banded(gross, withholding)
    return deductions[name].get("amount", 0) + gross * deductions[name].get("percent", 0) / 100


def pay(worker, hours, rate, own, totals):
    """Returns the worker's slip and postponed lines, and updates their totals."""
    base_pay = to_cents(hours * rate)
    premium = to_cents(banded(hours, overtime) * rate)
    gross = base_pay + premium
    due, taken = {}, {}
    for name in NAMES:
        owed = totals[name + "_owed"]
        taken[name] = owed + to_cents(charge(name, own.get(name, ""), gross))
        ceiling = deductions.get(name, {}).get("yearly_ceiling")
        if ceiling is not None:
            taken[name] = min(taken[name], max(ceiling - totals[name], ZERO))
        due[name] = max(taken[name], owed)

    take_home = gross - sum(taken.values())
    for name in reversed(NAMES):
        cut = min(taken[name], max(rules["protected_pay"] - take_home, ZERO))
        taken[name] -= cut
        take_home += cut

    totals["gross"] += gross
    totals["take_home"] += take_home
    for name in NAMES:
        totals[name] += taken[name]
        totals[name + "_owed"] = due[name] - taken[name]

    slip = [worker, hours, rate, base_pay, premium, gross, *taken.values(), take_home]
    cuts = [[worker, n, due[n], taken[n], due[n] - taken[n]] for n in NAMES if due[n] > taken[n]]
    return slip, cuts


def any_amount(usual, most):
    """Mostly an everyday number of hundredths, and now and then an extreme."""
    luck = random.randrange(50)
    hundredths = 0 if luck == 0 else most if luck == 1 else random.randint(0, usual)
    return Decimal(random.randint(0, most) if luck == 2 else hundredths).scaleb(-2)


def any_own_charge():
    luck = random.randrange(10)
    if luck == 0:
        return f"{any_amount(150_000, 1_000_000).scaleb(-2):f}%"
    return str(any_amount(150_00, 37_200_000_00)) if luck == 1 else ""


def any_total(column, most):
    if column.endswith("_owed") and random.randrange(20) > 0:
        return ZERO
    return any_amount(1_000_00, most)


def lines(header, rows):
    return [",".join(map(str, row)) + "\n" for row in [header, *rows]]


def save(path, text):
    with open(path, "w") as file:
        file.writelines(text)


def check(path, expected):
    with open(path) as file:
        for found, wanted in zip(file, expected, strict=True):
            if found != wanted:
                sys.exit(f"{path} has\n{found}in place of\n{wanted}")


def check_payday(out, largest_total):
    ids = [f"W{number:07}" for number in range(WORKERS + 100)]
    year = {w: {column: any_total(column, largest_total) for column in TOTALS} for w in ids}
    paid = random.sample(ids, WORKERS)
    absent = sorted(set(ids) - set(paid))
    sheet = [
        [worker, any_amount(60_00, 744_00), any_amount(40_00, 9_999_99)]
        + [any_own_charge() for _ in OWN_CHARGES]
        for worker in paid
    ]
    save("rules.json", RULES)
    save("timesheet.csv", lines(["worker", "hours", "rate", *OWN_CHARGES], sheet))
    save("totals.csv", lines(["worker", *TOTALS], ([w, *year[w].values()] for w in ids)))

    arguments = "--rules rules.json --timesheet timesheet.csv --totals totals.csv --out"
    subprocess.run([os.environ["PROGRAM"], *arguments.split(), out], check=True)

    slips, postponed = [], []
    for worker, hours, rate, *own in sheet:
        slip, cuts = pay(worker, hours, rate, dict(zip(OWN_CHARGES, own)), year[worker])
        slips.append(slip)
        postponed += cuts

    earnings = ["hours", "rate", "base_pay", "overtime_premium", "gross"]
    check(f"{out}/slips.csv", lines(["worker", *earnings, *NAMES, "take_home"], slips))
    totals = ([w, *year[w].values()] for w in paid + absent)
    check(f"{out}/totals.csv", lines(["worker", *TOTALS], totals))
    header = ["worker", "deduction", "due", "taken", "postponed"]
    check(f"{out}/postponed.csv", lines(header, postponed))


check_payday("huge-totals", 10**16)
check_payday("everyday-totals", 500_000_00)  # Vector code writes only totals that fit in 32 bits.
