"""Writes the weekly payday that the command is timed on: python3 bench/load.py FOLDER [WORKERS]"""
import os
import random
import sys

folder = sys.argv[1]
WORKERS = int(sys.argv[2]) if len(sys.argv) > 2 else 2_000_000
RULES = """{
  "protected_pay": 217.50,
  "overtime": [{"after_hours": 40, "multiplier": 1.5}, {"after_hours": 60, "multiplier": 2}],
  "withholding": [{"above": 120, "percent": 10}, {"above": 345, "percent": 12},
                  {"above": 1030, "percent": 22}, {"above": 2050, "percent": 24},
                  {"above": 3800, "percent": 32}],
  "deductions": [
    {"name": "social", "priority": 1, "optional": false, "percent": 6.2, "yearly_ceiling": 5400},
    {"name": "medical", "priority": 2, "optional": false, "percent": 1.45},
    {"name": "court", "priority": 3, "optional": false, "amount": 0},
    {"name": "health", "priority": 1, "optional": true, "amount": 38.50},
    {"name": "pension", "priority": 2, "optional": true, "percent": 4, "yearly_ceiling": 4000},
    {"name": "savings", "priority": 3, "optional": true, "amount": 15, "yearly_ceiling": 700},
    {"name": "union", "priority": 4, "optional": true, "percent": 1.25},
    {"name": "gym", "priority": 5, "optional": true, "amount": 6.25}
  ]
}
"""
NAMES = ["withholding", "social", "medical", "court", "health", "pension", "savings", "union", "gym"]
random.seed(1)


def money(cents):
    return f"{cents // 100}.{cents % 100:02}"


def maybe(chance, cell):
    return cell if random.random() < chance else ""


def timesheet_row(worker):
    hours = money(random.randint(4 * 4, 70 * 4) * 25)
    rate = money(random.randint(12_00, 48_00))
    court = maybe(0.03, money(random.randint(20_00, 150_00)))
    health = maybe(0.25, random.choice(["0", "61.20", "94.75"]))
    pension = maybe(0.55, random.choice(["0", "2%", "3%", "5%", "6%", "7.5%", "10%", "25.00"]))
    return f"{worker},{hours},{rate},{court},{health},{pension}\n"


def totals_row(worker):
    weeks = random.randint(20, 48)
    gross = weeks * random.randint(300_00, 2_400_00)
    paid = [
        gross * 13 // 100,
        min(gross * 62 // 1000, 5400_00),
        gross * 145 // 10000,
        weeks * 80_00 if random.random() < 0.03 else 0,
        weeks * 38_50,
        min(gross * random.randint(0, 8) // 100, 4000_00),
        min(weeks * 15_00, 700_00),
        gross * 125 // 10000,
        weeks * 6_25,
    ]
    first_owed = random.randint(3, 8) if random.random() < 0.1 else len(NAMES)
    cells = [worker, money(gross), money(max(gross - sum(paid), 0))]
    for at, amount in enumerate(paid):
        cells += [money(amount), money(random.randint(1, 40_00) if at >= first_owed else 0)]
    return ",".join(cells) + "\n"


def save(name, header, rows):
    with open(os.path.join(folder, name), "w") as file:
        file.write(header)
        file.writelines(rows)


os.makedirs(folder, exist_ok=True)
ids = [f"W{number:07}" for number in random.sample(range(10**7), WORKERS + WORKERS // 10)]
save("rules.json", RULES, [])
before_tax = RULES.replace('"health",', '"health", "before_tax": true,').replace(
    '"pension",', '"pension", "before_tax": true, "before_tax_limit": 3000,'
)
save("rules-before-tax.json", before_tax, [])
save("timesheet.csv", "worker,hours,rate,court,health,pension\n", map(timesheet_row, ids[:WORKERS]))
random.shuffle(ids)
accounts = "".join(f",{name},{name}_owed" for name in NAMES)
save("totals.csv", f"worker,gross,take_home{accounts}\n", map(totals_row, ids))
