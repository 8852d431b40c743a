const example: [u8] = embed "../example/rules.json"

fn example_text() -> Str { example.utf8() else panic("the example is text") }

// Why the example is refused after this edit.
fn mistake_with(original: Str, edited: Str) -> Text {
  _ = read(example_text().replace(original, edited)) catch e { return e.message }
  "it was accepted"
}

test "the example's numbers are read exactly" {
  firm = read(example_text())
  expect firm.protected_pay == 200_00
  expect firm.overtime
    == [Band { above: 40_00, factor: 5_000 }, Band { above: 60_00, factor: 10_000 }]
  expect firm.deductions.map(deduction => deduction.formula) == [
    :banded([Band { above: 150_00, factor: 100_000 }, Band { above: 800_00, factor: 220_000 }]),
    :banded([Band { above: 0, factor: 62_000 }]),
    :banded([Band { above: 0, factor: 50_000 }]),
    :fixed(12_50),
  ]

  expect firm.deductions.map(deduction => deduction.ceiling) == [none, 3_000_00, 2_500_00, none]
}

test "a mandatory deduction comes before the optional ones, whatever its number" {
  firm = read(
    example_text().replace(`"priority": 3, "optional": true`, `"priority": 3, "optional": false`)
  )
  expect firm.deductions.map(deduction => deduction.name)
    == ["withholding", "social", "gym", "pension"]
}

test "rules that could be read in two ways are refused" {
  expect mistake_with(`"priority": 3`, `"priority": 2`)
    == `"pension" and "gym" have the same priority`
  expect mistake_with("gym", "pension") == `two deductions are named "pension"`
  expect mistake_with("60", "40") == `"overtime[1]": must start above the one before it`
  expect mistake_with("800.00", "100") == `"withholding[1]": must start above the one before it`
  expect mistake_with("12.50", `1, "percent": 1`) == `"gym" needs either a percent or an amount`
  expect mistake_with(`, "amount": 12.50`, "") == `"gym" needs either a percent or an amount`
}

test "a deduction can't take another column's name" {
  name = each("", "gross", "withholding", "hours", "pension_owed")
  expect mistake_with("gym", name) == "a deduction can't be named \"{name}\""
}

test "a misspelled ceiling isn't taken for no ceiling" {
  expect mistake_with("yearly_ceiling", "yearly_cieling").contains("yearly_cieling isn't allowed")
}

test "numbers are neither rounded nor let out of range" {
  expect mistake_with("12.50", "12.505")
    == `"deductions[2].amount": must have at most 2 digits after the point`
  expect mistake_with("12.50", "-1") == `"deductions[2].amount": must be 0 to 37200000`
  expect mistake_with("6.2", "100.01") == `"deductions[0].percent": must be 0 to 100`
  expect mistake_with("1.5", "0.5") == `"overtime[0].multiplier": must be 1 to 5`
}
