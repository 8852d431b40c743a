// The names of the columns in the CSV files. A deduction's column has the deduction's own name.

pub const worker = "worker"
pub const hours = "hours"
pub const rate = "rate"
pub const base_pay = "base_pay"
pub const overtime_premium = "overtime_premium"
pub const gross = "gross"
pub const taxable_pay = "taxable_pay"
pub const withholding = "withholding"
pub const take_home = "take_home"

const owed_suffix = "_owed"

pub fn owed(deduction: Str) -> Text { "{deduction}{owed_suffix}" }

// A deduction with such a name could be mistaken for another column.
pub fn is_reserved(name: Str) -> Bool {
  fixed = [
    worker,
    hours,
    rate,
    base_pay,
    overtime_premium,
    gross,
    taxable_pay,
    withholding,
    take_home,
  ]
  fixed.has(name) or name.ends_with(owed_suffix)
}
