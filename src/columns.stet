// The names of the columns in the CSV files. A deduction's column has the deduction's own name.

pub const worker = "worker"
pub const hours = "hours"
pub const rate = "rate"
pub const base_pay = "base_pay"
pub const overtime_premium = "overtime_premium"
pub const gross = "gross"
pub const taxable_pay = "taxable_pay"
pub const withholding = "withholding"
pub const take_home = "take_home"

const owed_suffix = "_owed"

pub fn owed(deduction: Str) -> Text { "{deduction}{owed_suffix}" }

// The totals' columns after the worker's id, in the order in which they're written.
pub fn of_totals(deduction_names: [Text], has_taxable_pay: Bool) -> List<Text> {
  var names: List<Text> = [gross]
  if has_taxable_pay { names.push(taxable_pay) }
  names.push(take_home)
  for name in deduction_names { names.append([name, owed(name)]) }
  names
}

// A deduction with such a name could be mistaken for another column.
pub fn is_reserved(name: Str) -> Bool {
  fixed = [
    worker,
    hours,
    rate,
    base_pay,
    overtime_premium,
    gross,
    taxable_pay,
    withholding,
    take_home,
  ]
  fixed.has(name) or name.ends_with(owed_suffix)
}
