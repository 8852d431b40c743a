import sim

const example: [u8] = embed "../example/rules.json"

fn example_text() -> Str { example.utf8() else panic("the example is text") }

// Why the example is refused after this edit.
fn mistake_with(original: Str, edited: Str) -> Text {
  _ = read(example_text().replace(original, edited)) catch e { return e.message }
  "it was accepted"
}

test "the example's numbers are read exactly" {
  firm = read(example_text())
  expect firm.protected_pay == 200_00
  expect firm.overtime
    == [Band { above: 40_00, factor: 5_000 }, Band { above: 60_00, factor: 10_000 }]
  expect firm.deductions.map(deduction => deduction.formula) == [
    :banded([Band { above: 150_00, factor: 100_000 }, Band { above: 800_00, factor: 220_000 }]),
    :banded([Band { above: 0, factor: 62_000 }]),
    :banded([Band { above: 0, factor: 50_000 }]),
    :fixed(12_50),
  ]

  expect firm.deductions.map(deduction => deduction.ceiling) == [none, 3_000_00, 2_500_00, none]
}

test "a mandatory deduction comes before the optional ones, whatever its number" {
  firm = read(
    example_text().replace(`"priority": 3, "optional": true`, `"priority": 3, "optional": false`)
  )
  expect firm.deductions.map(deduction => deduction.name)
    == ["withholding", "social", "gym", "pension"]
}

test "rules that could be read in two ways are refused" {
  expect mistake_with(`"priority": 3`, `"priority": 2`)
    == `"pension" and "gym" have the same priority`
  expect mistake_with("gym", "pension") == `two deductions are named "pension"`
  expect mistake_with("60", "40") == `"overtime[1]": must start above the one before it`
  expect mistake_with("800.00", "100") == `"withholding[1]": must start above the one before it`
  expect mistake_with("12.50", `1, "percent": 1`) == `"gym" needs either a percent or an amount`
  expect mistake_with(`, "amount": 12.50`, "") == `"gym" needs either a percent or an amount`
}

test "a deduction can't take another column's name" {
  name = each("", "gross", "taxable_pay", "withholding", "hours", "pension_owed")
  expect mistake_with("gym", name) == "a deduction can't be named \"{name}\""
}

test "a misspelled ceiling isn't taken for no ceiling" {
  expect mistake_with("yearly_ceiling", "yearly_cieling").contains("yearly_cieling isn't allowed")
}

test "only a deduction that's before tax can have a limit, even of 0" {
  fields = "{each("", `"before_tax": false, `)}\"before_tax_limit\": {each(0, 1000)}"
  expect mistake_with(`"pension"`, "\"pension\", {fields}")
    == `"pension" has a before_tax_limit, but isn't before tax`
}

test "numbers are neither rounded nor let out of range" {
  expect mistake_with("12.50", "12.505")
    == `"deductions[2].amount": must have at most 2 digits after the point`
  expect mistake_with("12.50", "-1") == `"deductions[2].amount": must be 0 to 37200000`
  expect mistake_with("6.2", "100.01") == `"deductions[0].percent": must be 0 to 100`
  expect mistake_with("1.5", "0.5") == `"overtime[0].multiplier": must be 1 to 5`
  limit = each("-1", "1.005", "1000000000000000")
  expect mistake_with(
    `"percent": 5`,
    `"percent": 5, "before_tax": true, "before_tax_limit": ` + limit,
  ) == mistake_with("2500.00", limit).replace("yearly_ceiling", "before_tax_limit")
}

// Of any size up to the limit, and often at an end.
fn any_up_to(most: Int) -> Int {
  sim.one_of([0, most, Sim.below(most + 1), Sim.below(most + 1) >> Sim.below(most.bit_width())])
}

fn any_bands(most_above: Int, most_factor: Int) -> List<Band> {
  var starts = List.filled_by(Sim.below(5), _ => any_up_to(most_above)).sorted()
  starts.dedup()
  starts.map(above => Band { above: u32(above), factor: u32(any_up_to(most_factor)) })
}

fn written(units: Int, places: Int) -> Text {
  "{units / 10.pow(places)}.{(units % 10.pow(places)).zero_pad(places)}"
}

fn bands_json(listed: [Band], start: Str, factor: Str, base: Int) -> Text {
  entries = listed.map(band => {
    "\{\"{start}\": {written(band.above, 2)}, \"{factor}\": {written(base + band.factor, 4)}}"
  })

  "[{entries.join(", ")}]"
}

fn any_deduction(name: Str, kind: rules.Kind, priority: Int) -> (Deduction, Text) {
  var json_text =
    "\{\"name\": \"{name}\", \"priority\": {priority}, \"optional\": {kind is :optional}"
  ceiling: Total? = if Sim.below(3) == 0 { none } else { any_up_to(999_999_999_999_999_99) }
  if ceiling is some(cents) { json_text.add(", \"yearly_ceiling\": {written(cents, 2)}") }
  (share, amount) = (any_up_to(100_0000), any_up_to(37_200_000_00))
  (formula, charge) = if Sim.below(2) == 0 {
    (Formula.banded([Band { above: 0, factor: u32(share) }]), "\"percent\": {written(share, 4)}")
  } else {
    (Formula.fixed(u32(amount)), "\"amount\": {written(amount, 2)}")
  }

  limit = any_up_to(999_999_999_999_999_99)
  (taxation, marks) = sim.one_of([
    (rules.Taxation.after_tax, ""),
    (rules.Taxation.after_tax, `, "before_tax": false`),
    (rules.Taxation.before_tax(none), `, "before_tax": true`),
    (
      rules.Taxation.before_tax(limit),
      `, "before_tax": true, "before_tax_limit": ` + written(limit, 2),
    ),
  ])

  json_text.add(marks)
  (Deduction { name, kind, priority, ceiling, formula, taxation }, "{json_text}, {charge}}")
}

test "any firm's rules are read as they were written, in whatever order" (
  mandatory: u8,
  optional: u8,
) {
  protected_pay = any_up_to(37_200_000_00)
  (overtime, withholding) = (any_bands(744_00, 4_0000), any_bands(37_200_000_00, 100_0000))
  var in_order = List<Deduction>(), entries = List<Text>()
  for (kind, count) in [
    (rules.Kind.mandatory, mandatory % 4),
    (rules.Kind.optional, optional % 4),
  ] {
    var priority = 0
    for _ in 0..count {
      priority += 1 + any_up_to(1 << 60)
      (deduction, entry) = any_deduction("d{entries.size}", kind, priority)
      in_order.push(deduction)
      entries.insert(Sim.below(entries.size + 1), entry)
    }
  }

  firm = read("""
    \{
      "protected_pay": {written(protected_pay, 2)},
      "overtime": {bands_json(overtime, "after_hours", "multiplier", 1_0000)},
      "withholding": {bands_json(withholding, "above", "percent", 0)},
      "deductions": [{entries.join(", ")}]
    }
    """)

  expect firm.protected_pay == protected_pay and firm.overtime == overtime
  expect firm.deductions[0].formula == :banded(withholding) and firm.deductions[0].ceiling is none
  expect firm.deductions[1..] == in_order
}
