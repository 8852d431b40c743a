// What each worker is charged for one deduction, before any ceiling or protected pay is considered.
// Withholding is charged on taxable pay, and the others on gross pay.
import ./bands { Bands, weighed }
import ./money { Cents, Share, Unrounded, max_cents, million, nearest_cent }

// The firm's standard charge. A flat percentage is one band that starts at zero.
pub type Formula = banded(Bands) | fixed(Cents)

// What the timesheet says that one worker pays.
pub type Choice = standard | share(Share) | fixed(Cents)

// A Choice in one 32-bit lane, since a loop over variants isn't vectorized. The standard charge
// comes first, then the fixed amounts and then the shares, so the commonest have small codes.
pub type PackedChoice = u32 where it <= last_code

const standard_code = 0
const first_share_code = max_cents + 2
pub const last_code = first_share_code + million

pub inline fn pack(choice: Choice) -> PackedChoice {
  claim unpack(result) == choice

  match choice {
    :standard => standard_code
    :share(share) => first_share_code + share
    :fixed(amount) => amount + 1
  }
}

pub fn unpack(code: PackedChoice) -> Choice {
  if code == standard_code { return :standard }
  if code >= first_share_code { :share(code - first_share_code) } else { :fixed(code - 1) }
}

pub spec fn standard_charge(formula: Formula, pay: Int) -> Int {
  match formula {
    :banded(rates) => nearest_cent(weighed(rates, pay))
    :fixed(amount) => amount
  }
}

pub spec fn chosen_charge(choice: Choice, standard: Int, pay: Int) -> Int {
  match choice {
    :standard => standard
    :share(share) => nearest_cent(pay * share)
    :fixed(amount) => amount
  }
}

// A cent more of pay raises a charge by a cent at most.
pub proof fn rises_slowly(choice: Choice, formula: Formula, lower: Int, higher: Int) {
  require 0 <= lower <= higher

  spec on_lower = chosen_charge(choice, standard_charge(formula, lower), lower)
  spec on_higher = chosen_charge(choice, standard_charge(formula, higher), higher)
  claim 0 <= on_lower <= on_higher <= on_lower + (higher - lower)

  if formula is :banded(rates) { bands.weight_rises_slowly(rates, rates.size, lower, higher) }
}

pub fn calculate(pay: [Cents], formula: Formula, choices: [PackedChoice]) -> List<Cents> {
  require choices.size == pay.size
  claim never panics
  claim result.size == pay.size
  claim every i in 0..pay.size {
    result[i] == chosen_charge(unpack(choices[i]), standard_charge(formula, pay[i]), pay[i])
  }

  var charges: List<Cents> = match formula {
    :banded([only]) if only.above == 0 => shares_of(pay, only.factor)
    :banded(rates) => round_all(bands.weigh(pay, rates))
    :fixed(amount) => List.filled(pay.size, amount)
  }

  if not are_all_standard(choices) { apply_choices(pay, choices, edit charges) }
  charges
}

simd fn shares_of(pay: [Cents], share: Share) -> List<Cents> {
  claim result.size == pay.size
  claim every i in 0..pay.size { result[i] == nearest_cent(pay[i] * share) }

  var shares = List<Cents>()
  for amount in pay { shares.push(money.round(Int(amount) * share)) }
  shares
}

simd fn are_all_standard(choices: [PackedChoice]) -> Bool {
  claim if result {
    every i in 0..choices.size { choices[i] == standard_code }
  }

  for code in choices {
    if code != standard_code { return false }
  }

  true
}

simd fn round_all(amounts: [Unrounded]) -> List<Cents> {
  claim result.size == amounts.size
  claim every i in 0..amounts.size { result[i] == nearest_cent(amounts[i]) }

  var rounded = List<Cents>()
  for amount in amounts { rounded.push(money.round(amount)) }
  rounded
}

simd fn apply_choices(pay: [Cents], choices: [PackedChoice], edit charges: [Cents]) {
  require choices.size == pay.size, charges.size == pay.size
  claim every i in 0..pay.size {
    charges[i] == chosen_charge(unpack(choices[i]), (old charges)[i], pay[i])
  }

  for i, code in choices {
    share = max(code, first_share_code) - first_share_code
    part_of_pay = money.round(Int(pay[i]) * share)
    own = if code < first_share_code { max(code, 1) - 1 } else { part_of_pay }
    charges[i] = if code == standard_code { charges[i] } else { own }
  }
}
