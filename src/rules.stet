// A firm's rules, with its deductions in the order in which they're taken.
import ./charges { Formula }
import ./columns
import ./earnings { Overtime }
import ./money { Cents, Total }

pub type Kind = withholding | mandatory | optional

// With a limit, only that much of the deduction is untaxed in a year.
pub type Taxation = after_tax | before_tax(limit: Total?)

// Priority 1 is higher than priority 2.
pub data Deduction {
  name: Text,
  kind: Kind,
  priority: Int,
  ceiling: Total?,
  formula: Formula,
  taxation: Taxation = :after_tax,
}

// Whether `first` has to be taken in full before `second` gets anything.
pub spec fn outranks(first: Deduction, second: Deduction) -> Bool {
  (first.kind is :withholding and second.kind is not :withholding)
    or (first.kind is :mandatory and second.kind is :optional)
    or (first.kind == second.kind and first.priority < second.priority)
}

pub type Rules {
  pub readonly protected_pay: Cents,
  pub readonly overtime: Overtime,
  pub readonly deductions: List<Deduction>,
}
  // Withholding is the first deduction. It has no ceiling, and doesn't lower taxable pay.
  claim @deductions.size > 0
    and @deductions[0].ceiling is none
    and @deductions[0].taxation is :after_tax
  claim every at, deduction in @deductions { (deduction.kind is :withholding) == (at == 0) }
  claim every later in 0..@deductions.size {
    every earlier in 0..later { not outranks(@deductions[later], @deductions[earlier]) }
  }

pub fn Rules.new(
  protected_pay: Cents,
  take overtime: Overtime,
  withholding: Formula,
  others: [Deduction],
) -> Rules {
  require every deduction in others { deduction.kind is not :withholding }
  claim result.protected_pay == protected_pay and result.overtime == old overtime
  claim result.deductions[0].formula == withholding
  claim is_permutation(result.deductions[1..], others)

  first = Deduction {
    name: columns.withholding,
    kind: :withholding,
    priority: 1,
    ceiling: none,
    formula: withholding,
  }

  in_order = others.sorted_by(deduction => (Int(deduction.kind), deduction.priority))
  Rules { protected_pay, overtime, deductions: [first] + in_order }
}

pub fn Rules.has_before_tax(self) -> Bool {
  @deductions.any(deduction => deduction.taxation is :before_tax(_))
}
